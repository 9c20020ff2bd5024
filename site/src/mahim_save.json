{"run":{"first":{"works":{"city":{"tick":456,"railway":{"tracks":[{"length":8,"train":0},{"length":12,"train":5},{"length":8,"train":0},{"length":12,"train":10}],"sites":["centre","centre","north"]},"crews":[{"strength":1,"carriers":[{"end":"far","set_off":451,"due":453},{"end":"near","set_off":0,"due":0},{"end":"near","set_off":0,"due":0},{"end":"near","set_off":0,"due":0}],"tins_carried":105},{"strength":1,"carriers":[{"end":"far","set_off":453,"due":455},{"end":"near","set_off":0,"due":0},{"end":"near","set_off":0,"due":0},{"end":"near","set_off":0,"due":0}],"tins_carried":107},{"strength":1,"carriers":[{"end":"near","set_off":449,"due":451},{"end":"near","set_off":0,"due":0},{"end":"near","set_off":0,"due":0},{"end":"near","set_off":0,"due":0}],"tins_carried":104},{"strength":1,"carriers":[{"end":"far","set_off":456,"due":458},{"end":"near","set_off":0,"due":0},{"end":"near","set_off":0,"due":0},{"end":"near","set_off":0,"due":0}],"tins_carried":105},{"strength":1,"carriers":[{"end":"far","set_off":451,"due":453},{"end":"near","set_off":0,"due":0},{"end":"near","set_off":0,"due":0},{"end":"near","set_off":0,"due":0}],"tins_carried":67},{"strength":1,"carriers":[{"end":"near","set_off":452,"due":454},{"end":"near","set_off":0,"due":0},{"end":"near","set_off":0,"due":0},{"end":"near","set_off":0,"due":0}],"tins_carried":73},{"strength":1,"carriers":[{"end":"near","set_off":454,"due":456},{"end":"near","set_off":0,"due":0},{"end":"near","set_off":0,"due":0},{"end":"near","set_off":0,"due":0}],"tins_carried":32},{"strength":2,"carriers":[{"end":"near","set_off":455,"due":457},{"end":"near","set_off":456,"due":458},{"end":"near","set_off":0,"due":0},{"end":"near","set_off":0,"due":0}],"tins_carried":106},{"strength":2,"carriers":[{"end":"near","set_off":453,"due":455},{"end":"near","set_off":442,"due":444},{"end":"near","set_off":0,"due":0},{"end":"near","set_off":0,"due":0}],"tins_carried":104},{"strength":2,"carriers":[{"end":"near","set_off":451,"due":453},{"end":"near","set_off":452,"due":454},{"end":"near","set_off":0,"due":0},{"end":"near","set_off":0,"due":0}],"tins_carried":106},{"strength":2,"carriers":[{"end":"far","set_off":455,"due":457},{"end":"far","set_off":456,"due":458},{"end":"near","set_off":0,"due":0},{"end":"near","set_off":0,"due":0}],"tins_carried":108},{"strength":1,"carriers":[{"end":"near","set_off":440,"due":442},{"end":"near","set_off":0,"due":0},{"end":"near","set_off":0,"due":0},{"end":"near","set_off":0,"due":0}],"tins_carried":34},{"strength":1,"carriers":[{"end":"far","set_off":452,"due":454},{"end":"near","set_off":0,"due":0},{"end":"near","set_off":0,"due":0},{"end":"near","set_off":0,"due":0}],"tins_carried":73},{"strength":1,"carriers":[{"end":"far","set_off":453,"due":455},{"end":"near","set_off":0,"due":0},{"end":"near","set_off":0,"due":0},{"end":"near","set_off":0,"due":0}],"tins_carried":245},{"strength":2,"carriers":[{"end":"near","set_off":453,"due":455},{"end":"far","set_off":453,"due":455},{"end":"near","set_off":0,"due":0},{"end":"near","set_off":0,"due":0}],"tins_carried":244},{"strength":1,"carriers":[{"end":"far","set_off":455,"due":458},{"end":"near","set_off":0,"due":0},{"end":"near","set_off":0,"due":0},{"end":"near","set_off":0,"due":0}],"tins_carried":66}],"spare_carriers":6,"tins":[{"trip":{"mark":{"kitchen":"borivali","office":"nariman_point","desk":1},"is_full":true},"place":{"platform":{"station":{"handover":"west"},"end":"far"}},"since":455,"packed":440},{"trip":{"mark":{"kitchen":"borivali","office":"nariman_point","desk":2},"is_full":true},"place":{"riding":"western"},"since":456,"packed":448},{"trip":{"mark":{"kitchen":"borivali","office":"nariman_point","desk":3},"is_full":true},"place":{"queued":{"station":{"kitchen":"borivali"},"end":"far"}},"since":456,"packed":456},{"trip":{"mark":{"kitchen":"borivali","office":"nariman_point","desk":4},"is_full":false},"place":{"home":"borivali"},"since":453,"packed":392},{"trip":{"mark":{"kitchen":"borivali","office":"nariman_point","desk":5},"is_full":false},"place":{"platform":{"station":{"handover":"west"},"end":"near"}},"since":452,"packed":400},{"trip":{"mark":{"kitchen":"borivali","office":"nariman_point","desk":6},"is_full":false},"place":{"platform":{"station":{"handover":"west"},"end":"near"}},"since":452,"packed":408},{"trip":{"mark":{"kitchen":"borivali","office":"nariman_point","desk":7},"is_full":false},"place":{"platform":{"station":{"office":"nariman_point"},"end":"near"}},"since":455,"packed":416},{"trip":{"mark":{"kitchen":"borivali","office":"nariman_point","desk":8},"is_full":true},"place":{"riding":"island"},"since":449,"packed":424},{"trip":{"mark":{"kitchen":"borivali","office":"nariman_point","desk":9},"is_full":true},"place":{"riding":"island"},"since":449,"packed":432},{"trip":{"mark":{"kitchen":"juhu","office":"ballard_estate","desk":1},"is_full":true},"place":{"carried":[{"station":{"office":"ballard_estate"},"end":"far"},0]},"since":455,"packed":434},{"trip":{"mark":{"kitchen":"juhu","office":"ballard_estate","desk":2},"is_full":true},"place":{"platform":{"station":{"handover":"west"},"end":"far"}},"since":455,"packed":442},{"trip":{"mark":{"kitchen":"juhu","office":"ballard_estate","desk":3},"is_full":true},"place":{"platform":{"station":{"kitchen":"juhu"},"end":"near"}},"since":453,"packed":450},{"trip":{"mark":{"kitchen":"juhu","office":"ballard_estate","desk":4},"is_full":false},"place":{"home":"juhu"},"since":449,"packed":386},{"trip":{"mark":{"kitchen":"juhu","office":"ballard_estate","desk":5},"is_full":false},"place":{"home":"juhu"},"since":455,"packed":394},{"trip":{"mark":{"kitchen":"juhu","office":"ballard_estate","desk":6},"is_full":false},"place":{"platform":{"station":{"handover":"west"},"end":"near"}},"since":452,"packed":402},{"trip":{"mark":{"kitchen":"juhu","office":"ballard_estate","desk":7},"is_full":false},"place":{"platform":{"station":{"handover":"west"},"end":"near"}},"since":452,"packed":410},{"trip":{"mark":{"kitchen":"juhu","office":"ballard_estate","desk":8},"is_full":false},"place":{"riding":"island"},"since":454,"packed":418},{"trip":{"mark":{"kitchen":"juhu","office":"ballard_estate","desk":9},"is_full":true},"place":{"carried":[{"station":{"office":"ballard_estate"},"end":"far"},1]},"since":456,"packed":426},{"trip":{"mark":{"kitchen":"mulund","office":"worli","desk":1},"is_full":true},"place":{"platform":{"station":{"handover":"middle"},"end":"near"}},"since":455,"packed":440},{"trip":{"mark":{"kitchen":"mulund","office":"worli","desk":2},"is_full":true},"place":{"riding":"central"},"since":456,"packed":448},{"trip":{"mark":{"kitchen":"mulund","office":"worli","desk":3},"is_full":true},"place":{"queued":{"station":{"kitchen":"mulund"},"end":"far"}},"since":456,"packed":456},{"trip":{"mark":{"kitchen":"mulund","office":"worli","desk":4},"is_full":false},"place":{"queued":{"station":{"kitchen":"mulund"},"end":"near"}},"since":456,"packed":392},{"trip":{"mark":{"kitchen":"mulund","office":"worli","desk":5},"is_full":false},"place":{"queued":{"station":{"kitchen":"mulund"},"end":"near"}},"since":456,"packed":400},{"trip":{"mark":{"kitchen":"mulund","office":"worli","desk":6},"is_full":false},"place":{"platform":{"station":{"handover":"middle"},"end":"far"}},"since":455,"packed":408},{"trip":{"mark":{"kitchen":"mulund","office":"worli","desk":7},"is_full":false},"place":{"carried":[{"station":{"office":"worli"},"end":"near"},0]},"since":455,"packed":416},{"trip":{"mark":{"kitchen":"mulund","office":"worli","desk":8},"is_full":false},"place":{"carried":[{"station":{"office":"worli"},"end":"near"},1]},"since":456,"packed":424},{"trip":{"mark":{"kitchen":"mulund","office":"worli","desk":9},"is_full":true},"place":{"riding":"island"},"since":452,"packed":432},{"trip":{"mark":{"kitchen":"thane","office":"colaba","desk":1},"is_full":true},"place":{"platform":{"station":{"handover":"middle"},"end":"near"}},"since":455,"packed":439},{"trip":{"mark":{"kitchen":"thane","office":"colaba","desk":2},"is_full":true},"place":{"riding":"central"},"since":455,"packed":447},{"trip":{"mark":{"kitchen":"thane","office":"colaba","desk":3},"is_full":true},"place":{"queued":{"station":{"kitchen":"thane"},"end":"far"}},"since":455,"packed":455},{"trip":{"mark":{"kitchen":"thane","office":"colaba","desk":4},"is_full":false},"place":{"carried":[{"station":{"kitchen":"thane"},"end":"far"},0]},"since":456,"packed":391},{"trip":{"mark":{"kitchen":"thane","office":"colaba","desk":5},"is_full":false},"place":{"queued":{"station":{"kitchen":"thane"},"end":"near"}},"since":455,"packed":399},{"trip":{"mark":{"kitchen":"thane","office":"colaba","desk":6},"is_full":false},"place":{"platform":{"station":{"handover":"middle"},"end":"far"}},"since":455,"packed":407},{"trip":{"mark":{"kitchen":"thane","office":"colaba","desk":7},"is_full":false},"place":{"riding":"island"},"since":456,"packed":415},{"trip":{"mark":{"kitchen":"thane","office":"colaba","desk":8},"is_full":false},"place":{"riding":"island"},"since":456,"packed":423},{"trip":{"mark":{"kitchen":"thane","office":"colaba","desk":9},"is_full":true},"place":{"queued":{"station":{"office":"colaba"},"end":"near"}},"since":456,"packed":431},{"trip":{"mark":{"kitchen":"vashi","office":"powai","desk":1},"is_full":false},"place":{"home":"vashi"},"since":449,"packed":374},{"trip":{"mark":{"kitchen":"vashi","office":"film_city","desk":1},"is_full":false},"place":{"platform":{"station":{"office":"film_city"},"end":"near"}},"since":456,"packed":386},{"trip":{"mark":{"kitchen":"vashi","office":"powai","desk":2},"is_full":false},"place":{"carried":[{"station":{"handover":"east"},"end":"far"},0]},"since":455,"packed":398},{"trip":{"mark":{"kitchen":"vashi","office":"film_city","desk":2},"is_full":true},"place":{"riding":"island"},"since":452,"packed":410},{"trip":{"mark":{"kitchen":"vashi","office":"powai","desk":3},"is_full":true},"place":{"riding":"central"},"since":454,"packed":422},{"trip":{"mark":{"kitchen":"vashi","office":"film_city","desk":3},"is_full":true},"place":{"queued":{"station":{"handover":"east"},"end":"far"}},"since":456,"packed":434},{"trip":{"mark":{"kitchen":"vashi","office":"powai","desk":4},"is_full":true},"place":{"platform":{"station":{"kitchen":"vashi"},"end":"near"}},"since":451,"packed":446},{"trip":{"mark":{"kitchen":"vashi","office":"film_city","desk":4},"is_full":false},"place":{"home":"vashi"},"since":453,"packed":338},{"trip":{"mark":{"kitchen":"vashi","office":"powai","desk":5},"is_full":false},"place":{"home":"vashi"},"since":429,"packed":350},{"trip":{"mark":{"kitchen":"vashi","office":"film_city","desk":5},"is_full":false},"place":{"platform":{"station":{"handover":"middle"},"end":"far"}},"since":455,"packed":362},{"trip":{"mark":{"kitchen":"nerul","office":"belapur","desk":1},"is_full":true},"place":{"desk":"belapur"},"since":454,"packed":437},{"trip":{"mark":{"kitchen":"nerul","office":"belapur","desk":2},"is_full":true},"place":{"platform":{"station":{"kitchen":"nerul"},"end":"near"}},"since":454,"packed":449},{"trip":{"mark":{"kitchen":"nerul","office":"belapur","desk":3},"is_full":false},"place":{"home":"nerul"},"since":452,"packed":413},{"trip":{"mark":{"kitchen":"nerul","office":"belapur","desk":4},"is_full":false},"place":{"riding":"harbour"},"since":451,"packed":425}]},"wall":{"cells":[{"tick":22,"deliveries":[{"tin":46,"kitchen":"nerul","took":17}]},{"tick":25,"deliveries":[{"tin":9,"kitchen":"juhu","took":23}]},{"tick":34,"deliveries":[{"tin":47,"kitchen":"nerul","took":17}]},{"tick":37,"deliveries":[{"tin":10,"kitchen":"juhu","took":27}]},{"tick":39,"deliveries":[{"tin":27,"kitchen":"thane","took":32}]},{"tick":40,"deliveries":[{"tin":28,"kitchen":"thane","took":25}]},{"tick":41,"deliveries":[{"tin":0,"kitchen":"borivali","took":33}]},{"tick":43,"deliveries":[{"tin":18,"kitchen":"mulund","took":35}]},{"tick":44,"deliveries":[{"tin":19,"kitchen":"mulund","took":28},{"tin":36,"kitchen":"vashi","took":42}]},{"tick":46,"deliveries":[{"tin":48,"kitchen":"nerul","took":17}]},{"tick":49,"deliveries":[{"tin":11,"kitchen":"juhu","took":31}]},{"tick":51,"deliveries":[{"tin":29,"kitchen":"thane","took":28}]},{"tick":53,"deliveries":[{"tin":1,"kitchen":"borivali","took":37}]},{"tick":55,"deliveries":[{"tin":20,"kitchen":"mulund","took":31}]},{"tick":58,"deliveries":[{"tin":49,"kitchen":"nerul","took":17}]},{"tick":61,"deliveries":[{"tin":12,"kitchen":"juhu","took":35}]},{"tick":62,"deliveries":[{"tin":13,"kitchen":"juhu","took":28}]},{"tick":63,"deliveries":[{"tin":30,"kitchen":"thane","took":32}]},{"tick":64,"deliveries":[{"tin":31,"kitchen":"thane","took":25}]},{"tick":65,"deliveries":[{"tin":2,"kitchen":"borivali","took":41}]},{"tick":66,"deliveries":[{"tin":3,"kitchen":"borivali","took":34}]},{"tick":67,"deliveries":[{"tin":21,"kitchen":"mulund","took":35}]},{"tick":68,"deliveries":[{"tin":22,"kitchen":"mulund","took":28},{"tin":38,"kitchen":"vashi","took":42}]},{"tick":70,"deliveries":[{"tin":46,"kitchen":"nerul","took":17}]},{"tick":73,"deliveries":[{"tin":14,"kitchen":"juhu","took":31}]},{"tick":74,"deliveries":[{"tin":15,"kitchen":"juhu","took":24}]},{"tick":75,"deliveries":[{"tin":32,"kitchen":"thane","took":28}]},{"tick":77,"deliveries":[{"tin":4,"kitchen":"borivali","took":37}]},{"tick":78,"deliveries":[{"tin":5,"kitchen":"borivali","took":30}]},{"tick":79,"deliveries":[{"tin":23,"kitchen":"mulund","took":31}]},{"tick":82,"deliveries":[{"tin":37,"kitchen":"vashi","took":68},{"tin":47,"kitchen":"nerul","took":17}]},{"tick":84,"deliveries":[{"tin":40,"kitchen":"vashi","took":34}]},{"tick":85,"deliveries":[{"tin":16,"kitchen":"juhu","took":27}]},{"tick":87,"deliveries":[{"tin":33,"kitchen":"thane","took":32}]},{"tick":88,"deliveries":[{"tin":34,"kitchen":"thane","took":25}]},{"tick":89,"deliveries":[{"tin":6,"kitchen":"borivali","took":33}]},{"tick":91,"deliveries":[{"tin":24,"kitchen":"mulund","took":35}]},{"tick":92,"deliveries":[{"tin":25,"kitchen":"mulund","took":28}]},{"tick":94,"deliveries":[{"tin":48,"kitchen":"nerul","took":17}]},{"tick":97,"deliveries":[{"tin":9,"kitchen":"juhu","took":23}]},{"tick":98,"deliveries":[{"tin":17,"kitchen":"juhu","took":32}]},{"tick":99,"deliveries":[{"tin":35,"kitchen":"thane","took":28}]},{"tick":101,"deliveries":[{"tin":7,"kitchen":"borivali","took":37}]},{"tick":102,"deliveries":[{"tin":8,"kitchen":"borivali","took":30}]},{"tick":103,"deliveries":[{"tin":26,"kitchen":"mulund","took":31}]},{"tick":106,"deliveries":[{"tin":39,"kitchen":"vashi","took":68},{"tin":49,"kitchen":"nerul","took":17}]},{"tick":108,"deliveries":[{"tin":42,"kitchen":"vashi","took":34}]},{"tick":109,"deliveries":[{"tin":10,"kitchen":"juhu","took":27}]},{"tick":111,"deliveries":[{"tin":27,"kitchen":"thane","took":32}]},{"tick":112,"deliveries":[{"tin":28,"kitchen":"thane","took":25}]},{"tick":113,"deliveries":[{"tin":0,"kitchen":"borivali","took":33}]},{"tick":115,"deliveries":[{"tin":18,"kitchen":"mulund","took":35}]},{"tick":116,"deliveries":[{"tin":19,"kitchen":"mulund","took":28}]},{"tick":118,"deliveries":[{"tin":46,"kitchen":"nerul","took":17}]},{"tick":121,"deliveries":[{"tin":11,"kitchen":"juhu","took":31}]},{"tick":122,"deliveries":[{"tin":12,"kitchen":"juhu","took":24}]},{"tick":123,"deliveries":[{"tin":29,"kitchen":"thane","took":28}]},{"tick":125,"deliveries":[{"tin":1,"kitchen":"borivali","took":37}]},{"tick":126,"deliveries":[{"tin":2,"kitchen":"borivali","took":30}]},{"tick":127,"deliveries":[{"tin":20,"kitchen":"mulund","took":31}]},{"tick":130,"deliveries":[{"tin":41,"kitchen":"vashi","took":68},{"tin":47,"kitchen":"nerul","took":17}]},{"tick":133,"deliveries":[{"tin":13,"kitchen":"juhu","took":27}]},{"tick":135,"deliveries":[{"tin":30,"kitchen":"thane","took":32}]},{"tick":136,"deliveries":[{"tin":31,"kitchen":"thane","took":25}]},{"tick":137,"deliveries":[{"tin":3,"kitchen":"borivali","took":33}]},{"tick":139,"deliveries":[{"tin":21,"kitchen":"mulund","took":35}]},{"tick":140,"deliveries":[{"tin":22,"kitchen":"mulund","took":28},{"tin":44,"kitchen":"vashi","took":42}]},{"tick":142,"deliveries":[{"tin":48,"kitchen":"nerul","took":17}]},{"tick":145,"deliveries":[{"tin":14,"kitchen":"juhu","took":31}]},{"tick":146,"deliveries":[{"tin":15,"kitchen":"juhu","took":24}]},{"tick":147,"deliveries":[{"tin":32,"kitchen":"thane","took":28}]},{"tick":149,"deliveries":[{"tin":4,"kitchen":"borivali","took":37}]},{"tick":150,"deliveries":[{"tin":5,"kitchen":"borivali","took":30}]},{"tick":151,"deliveries":[{"tin":23,"kitchen":"mulund","took":31}]},{"tick":154,"deliveries":[{"tin":43,"kitchen":"vashi","took":68},{"tin":49,"kitchen":"nerul","took":17}]},{"tick":157,"deliveries":[{"tin":16,"kitchen":"juhu","took":27}]},{"tick":159,"deliveries":[{"tin":33,"kitchen":"thane","took":32}]},{"tick":160,"deliveries":[{"tin":34,"kitchen":"thane","took":25}]},{"tick":161,"deliveries":[{"tin":6,"kitchen":"borivali","took":33}]},{"tick":163,"deliveries":[{"tin":24,"kitchen":"mulund","took":35}]},{"tick":164,"deliveries":[{"tin":25,"kitchen":"mulund","took":28},{"tin":36,"kitchen":"vashi","took":42}]},{"tick":166,"deliveries":[{"tin":46,"kitchen":"nerul","took":17}]},{"tick":169,"deliveries":[{"tin":9,"kitchen":"juhu","took":23}]},{"tick":170,"deliveries":[{"tin":17,"kitchen":"juhu","took":32}]},{"tick":171,"deliveries":[{"tin":35,"kitchen":"thane","took":28}]},{"tick":173,"deliveries":[{"tin":7,"kitchen":"borivali","took":37}]},{"tick":174,"deliveries":[{"tin":8,"kitchen":"borivali","took":30}]},{"tick":175,"deliveries":[{"tin":26,"kitchen":"mulund","took":31}]},{"tick":178,"deliveries":[{"tin":45,"kitchen":"vashi","took":68},{"tin":47,"kitchen":"nerul","took":17}]},{"tick":181,"deliveries":[{"tin":10,"kitchen":"juhu","took":27}]},{"tick":183,"deliveries":[{"tin":27,"kitchen":"thane","took":32}]},{"tick":184,"deliveries":[{"tin":28,"kitchen":"thane","took":25}]},{"tick":185,"deliveries":[{"tin":0,"kitchen":"borivali","took":33}]},{"tick":187,"deliveries":[{"tin":18,"kitchen":"mulund","took":35}]},{"tick":188,"deliveries":[{"tin":19,"kitchen":"mulund","took":28}]},{"tick":190,"deliveries":[{"tin":48,"kitchen":"nerul","took":17}]},{"tick":193,"deliveries":[{"tin":11,"kitchen":"juhu","took":31}]},{"tick":194,"deliveries":[{"tin":12,"kitchen":"juhu","took":24}]},{"tick":195,"deliveries":[{"tin":29,"kitchen":"thane","took":28}]},{"tick":196,"deliveries":[{"tin":38,"kitchen":"vashi","took":38}]},{"tick":197,"deliveries":[{"tin":1,"kitchen":"borivali","took":37}]},{"tick":198,"deliveries":[{"tin":2,"kitchen":"borivali","took":30}]},{"tick":199,"deliveries":[{"tin":20,"kitchen":"mulund","took":31}]},{"tick":202,"deliveries":[{"tin":49,"kitchen":"nerul","took":17}]},{"tick":205,"deliveries":[{"tin":13,"kitchen":"juhu","took":27}]},{"tick":207,"deliveries":[{"tin":30,"kitchen":"thane","took":32}]},{"tick":208,"deliveries":[{"tin":31,"kitchen":"thane","took":25}]},{"tick":209,"deliveries":[{"tin":3,"kitchen":"borivali","took":33}]},{"tick":210,"deliveries":[{"tin":37,"kitchen":"vashi","took":64}]},{"tick":211,"deliveries":[{"tin":21,"kitchen":"mulund","took":35}]},{"tick":212,"deliveries":[{"tin":22,"kitchen":"mulund","took":28}]},{"tick":214,"deliveries":[{"tin":46,"kitchen":"nerul","took":17}]},{"tick":217,"deliveries":[{"tin":14,"kitchen":"juhu","took":31}]},{"tick":218,"deliveries":[{"tin":15,"kitchen":"juhu","took":24}]},{"tick":219,"deliveries":[{"tin":32,"kitchen":"thane","took":28}]},{"tick":220,"deliveries":[{"tin":40,"kitchen":"vashi","took":38}]},{"tick":221,"deliveries":[{"tin":4,"kitchen":"borivali","took":37}]},{"tick":222,"deliveries":[{"tin":5,"kitchen":"borivali","took":30}]},{"tick":223,"deliveries":[{"tin":23,"kitchen":"mulund","took":31}]},{"tick":226,"deliveries":[{"tin":47,"kitchen":"nerul","took":17}]},{"tick":229,"deliveries":[{"tin":16,"kitchen":"juhu","took":27}]},{"tick":231,"deliveries":[{"tin":33,"kitchen":"thane","took":32}]},{"tick":232,"deliveries":[{"tin":34,"kitchen":"thane","took":25}]},{"tick":233,"deliveries":[{"tin":6,"kitchen":"borivali","took":33}]},{"tick":234,"deliveries":[{"tin":39,"kitchen":"vashi","took":64}]},{"tick":235,"deliveries":[{"tin":24,"kitchen":"mulund","took":35}]},{"tick":236,"deliveries":[{"tin":25,"kitchen":"mulund","took":28}]},{"tick":238,"deliveries":[{"tin":48,"kitchen":"nerul","took":17}]},{"tick":241,"deliveries":[{"tin":9,"kitchen":"juhu","took":23}]},{"tick":242,"deliveries":[{"tin":17,"kitchen":"juhu","took":32}]},{"tick":243,"deliveries":[{"tin":35,"kitchen":"thane","took":28}]},{"tick":244,"deliveries":[{"tin":42,"kitchen":"vashi","took":38}]},{"tick":245,"deliveries":[{"tin":7,"kitchen":"borivali","took":37}]},{"tick":246,"deliveries":[{"tin":8,"kitchen":"borivali","took":30}]},{"tick":247,"deliveries":[{"tin":26,"kitchen":"mulund","took":31}]},{"tick":250,"deliveries":[{"tin":49,"kitchen":"nerul","took":17}]},{"tick":253,"deliveries":[{"tin":10,"kitchen":"juhu","took":27}]},{"tick":255,"deliveries":[{"tin":27,"kitchen":"thane","took":32}]},{"tick":256,"deliveries":[{"tin":28,"kitchen":"thane","took":25}]},{"tick":257,"deliveries":[{"tin":0,"kitchen":"borivali","took":33}]},{"tick":258,"deliveries":[{"tin":41,"kitchen":"vashi","took":64}]},{"tick":259,"deliveries":[{"tin":18,"kitchen":"mulund","took":35}]},{"tick":260,"deliveries":[{"tin":19,"kitchen":"mulund","took":28}]},{"tick":262,"deliveries":[{"tin":46,"kitchen":"nerul","took":17}]},{"tick":265,"deliveries":[{"tin":11,"kitchen":"juhu","took":31}]},{"tick":266,"deliveries":[{"tin":12,"kitchen":"juhu","took":24}]},{"tick":267,"deliveries":[{"tin":29,"kitchen":"thane","took":28}]},{"tick":268,"deliveries":[{"tin":44,"kitchen":"vashi","took":38}]},{"tick":269,"deliveries":[{"tin":1,"kitchen":"borivali","took":37}]},{"tick":270,"deliveries":[{"tin":2,"kitchen":"borivali","took":30}]},{"tick":271,"deliveries":[{"tin":20,"kitchen":"mulund","took":31}]},{"tick":274,"deliveries":[{"tin":47,"kitchen":"nerul","took":17}]},{"tick":277,"deliveries":[{"tin":13,"kitchen":"juhu","took":27}]},{"tick":279,"deliveries":[{"tin":30,"kitchen":"thane","took":32}]},{"tick":280,"deliveries":[{"tin":31,"kitchen":"thane","took":25}]},{"tick":281,"deliveries":[{"tin":3,"kitchen":"borivali","took":33}]},{"tick":282,"deliveries":[{"tin":43,"kitchen":"vashi","took":64}]},{"tick":283,"deliveries":[{"tin":21,"kitchen":"mulund","took":35}]},{"tick":284,"deliveries":[{"tin":22,"kitchen":"mulund","took":28}]},{"tick":286,"deliveries":[{"tin":48,"kitchen":"nerul","took":17}]},{"tick":289,"deliveries":[{"tin":14,"kitchen":"juhu","took":31}]},{"tick":290,"deliveries":[{"tin":15,"kitchen":"juhu","took":24}]},{"tick":291,"deliveries":[{"tin":32,"kitchen":"thane","took":28}]},{"tick":292,"deliveries":[{"tin":36,"kitchen":"vashi","took":38}]},{"tick":293,"deliveries":[{"tin":4,"kitchen":"borivali","took":37}]},{"tick":294,"deliveries":[{"tin":5,"kitchen":"borivali","took":30}]},{"tick":295,"deliveries":[{"tin":23,"kitchen":"mulund","took":31}]},{"tick":298,"deliveries":[{"tin":49,"kitchen":"nerul","took":17}]},{"tick":301,"deliveries":[{"tin":16,"kitchen":"juhu","took":27}]},{"tick":303,"deliveries":[{"tin":33,"kitchen":"thane","took":32}]},{"tick":304,"deliveries":[{"tin":34,"kitchen":"thane","took":25}]},{"tick":305,"deliveries":[{"tin":6,"kitchen":"borivali","took":33}]},{"tick":306,"deliveries":[{"tin":45,"kitchen":"vashi","took":64}]},{"tick":307,"deliveries":[{"tin":24,"kitchen":"mulund","took":35}]},{"tick":308,"deliveries":[{"tin":25,"kitchen":"mulund","took":28}]},{"tick":310,"deliveries":[{"tin":46,"kitchen":"nerul","took":17}]},{"tick":313,"deliveries":[{"tin":9,"kitchen":"juhu","took":23}]},{"tick":314,"deliveries":[{"tin":17,"kitchen":"juhu","took":32}]},{"tick":315,"deliveries":[{"tin":35,"kitchen":"thane","took":28}]},{"tick":316,"deliveries":[{"tin":38,"kitchen":"vashi","took":38}]},{"tick":317,"deliveries":[{"tin":7,"kitchen":"borivali","took":37}]},{"tick":318,"deliveries":[{"tin":8,"kitchen":"borivali","took":30}]},{"tick":319,"deliveries":[{"tin":26,"kitchen":"mulund","took":31}]},{"tick":322,"deliveries":[{"tin":47,"kitchen":"nerul","took":17}]},{"tick":325,"deliveries":[{"tin":10,"kitchen":"juhu","took":27}]},{"tick":327,"deliveries":[{"tin":27,"kitchen":"thane","took":32}]},{"tick":328,"deliveries":[{"tin":28,"kitchen":"thane","took":25}]},{"tick":329,"deliveries":[{"tin":0,"kitchen":"borivali","took":33}]},{"tick":330,"deliveries":[{"tin":37,"kitchen":"vashi","took":64}]},{"tick":331,"deliveries":[{"tin":18,"kitchen":"mulund","took":35}]},{"tick":332,"deliveries":[{"tin":19,"kitchen":"mulund","took":28}]},{"tick":334,"deliveries":[{"tin":48,"kitchen":"nerul","took":17}]},{"tick":337,"deliveries":[{"tin":11,"kitchen":"juhu","took":31}]},{"tick":338,"deliveries":[{"tin":12,"kitchen":"juhu","took":24}]},{"tick":339,"deliveries":[{"tin":29,"kitchen":"thane","took":28}]},{"tick":340,"deliveries":[{"tin":40,"kitchen":"vashi","took":38}]},{"tick":341,"deliveries":[{"tin":1,"kitchen":"borivali","took":37}]},{"tick":342,"deliveries":[{"tin":2,"kitchen":"borivali","took":30}]},{"tick":343,"deliveries":[{"tin":20,"kitchen":"mulund","took":31}]},{"tick":346,"deliveries":[{"tin":49,"kitchen":"nerul","took":17}]},{"tick":349,"deliveries":[{"tin":13,"kitchen":"juhu","took":27}]},{"tick":351,"deliveries":[{"tin":30,"kitchen":"thane","took":32}]},{"tick":352,"deliveries":[{"tin":31,"kitchen":"thane","took":25}]},{"tick":353,"deliveries":[{"tin":3,"kitchen":"borivali","took":33}]},{"tick":354,"deliveries":[{"tin":39,"kitchen":"vashi","took":64}]},{"tick":355,"deliveries":[{"tin":21,"kitchen":"mulund","took":35}]},{"tick":356,"deliveries":[{"tin":22,"kitchen":"mulund","took":28}]},{"tick":358,"deliveries":[{"tin":46,"kitchen":"nerul","took":17}]},{"tick":361,"deliveries":[{"tin":14,"kitchen":"juhu","took":31}]},{"tick":362,"deliveries":[{"tin":15,"kitchen":"juhu","took":24}]},{"tick":363,"deliveries":[{"tin":32,"kitchen":"thane","took":28}]},{"tick":364,"deliveries":[{"tin":42,"kitchen":"vashi","took":38}]},{"tick":365,"deliveries":[{"tin":4,"kitchen":"borivali","took":37}]},{"tick":366,"deliveries":[{"tin":5,"kitchen":"borivali","took":30}]},{"tick":367,"deliveries":[{"tin":23,"kitchen":"mulund","took":31}]},{"tick":370,"deliveries":[{"tin":47,"kitchen":"nerul","took":17}]},{"tick":373,"deliveries":[{"tin":16,"kitchen":"juhu","took":27}]},{"tick":375,"deliveries":[{"tin":33,"kitchen":"thane","took":32}]},{"tick":376,"deliveries":[{"tin":34,"kitchen":"thane","took":25}]},{"tick":377,"deliveries":[{"tin":6,"kitchen":"borivali","took":33}]},{"tick":378,"deliveries":[{"tin":41,"kitchen":"vashi","took":64}]},{"tick":379,"deliveries":[{"tin":24,"kitchen":"mulund","took":35}]},{"tick":380,"deliveries":[{"tin":25,"kitchen":"mulund","took":28}]},{"tick":382,"deliveries":[{"tin":48,"kitchen":"nerul","took":17}]},{"tick":385,"deliveries":[{"tin":9,"kitchen":"juhu","took":23}]},{"tick":386,"deliveries":[{"tin":17,"kitchen":"juhu","took":32}]},{"tick":387,"deliveries":[{"tin":35,"kitchen":"thane","took":28}]},{"tick":388,"deliveries":[{"tin":44,"kitchen":"vashi","took":38}]},{"tick":389,"deliveries":[{"tin":7,"kitchen":"borivali","took":37}]},{"tick":390,"deliveries":[{"tin":8,"kitchen":"borivali","took":30}]},{"tick":391,"deliveries":[{"tin":26,"kitchen":"mulund","took":31}]},{"tick":394,"deliveries":[{"tin":49,"kitchen":"nerul","took":17}]},{"tick":397,"deliveries":[{"tin":10,"kitchen":"juhu","took":27}]},{"tick":399,"deliveries":[{"tin":27,"kitchen":"thane","took":32}]},{"tick":400,"deliveries":[{"tin":28,"kitchen":"thane","took":25}]},{"tick":401,"deliveries":[{"tin":0,"kitchen":"borivali","took":33}]},{"tick":402,"deliveries":[{"tin":43,"kitchen":"vashi","took":64}]},{"tick":403,"deliveries":[{"tin":18,"kitchen":"mulund","took":35}]},{"tick":404,"deliveries":[{"tin":19,"kitchen":"mulund","took":28}]},{"tick":406,"deliveries":[{"tin":46,"kitchen":"nerul","took":17}]},{"tick":409,"deliveries":[{"tin":11,"kitchen":"juhu","took":31}]},{"tick":410,"deliveries":[{"tin":12,"kitchen":"juhu","took":24}]},{"tick":411,"deliveries":[{"tin":29,"kitchen":"thane","took":28}]},{"tick":412,"deliveries":[{"tin":36,"kitchen":"vashi","took":38}]},{"tick":413,"deliveries":[{"tin":1,"kitchen":"borivali","took":37}]},{"tick":414,"deliveries":[{"tin":2,"kitchen":"borivali","took":30}]},{"tick":415,"deliveries":[{"tin":20,"kitchen":"mulund","took":31}]},{"tick":418,"deliveries":[{"tin":47,"kitchen":"nerul","took":17}]},{"tick":421,"deliveries":[{"tin":13,"kitchen":"juhu","took":27}]},{"tick":423,"deliveries":[{"tin":30,"kitchen":"thane","took":32}]},{"tick":424,"deliveries":[{"tin":31,"kitchen":"thane","took":25}]},{"tick":425,"deliveries":[{"tin":3,"kitchen":"borivali","took":33}]},{"tick":426,"deliveries":[{"tin":45,"kitchen":"vashi","took":64}]},{"tick":427,"deliveries":[{"tin":21,"kitchen":"mulund","took":35}]},{"tick":428,"deliveries":[{"tin":22,"kitchen":"mulund","took":28}]},{"tick":430,"deliveries":[{"tin":48,"kitchen":"nerul","took":17}]},{"tick":433,"deliveries":[{"tin":14,"kitchen":"juhu","took":31}]},{"tick":434,"deliveries":[{"tin":15,"kitchen":"juhu","took":24}]},{"tick":435,"deliveries":[{"tin":32,"kitchen":"thane","took":28}]},{"tick":436,"deliveries":[{"tin":38,"kitchen":"vashi","took":38}]},{"tick":437,"deliveries":[{"tin":4,"kitchen":"borivali","took":37}]},{"tick":438,"deliveries":[{"tin":5,"kitchen":"borivali","took":30}]},{"tick":439,"deliveries":[{"tin":23,"kitchen":"mulund","took":31}]},{"tick":442,"deliveries":[{"tin":49,"kitchen":"nerul","took":17}]},{"tick":445,"deliveries":[{"tin":16,"kitchen":"juhu","took":27}]},{"tick":447,"deliveries":[{"tin":33,"kitchen":"thane","took":32}]},{"tick":448,"deliveries":[{"tin":34,"kitchen":"thane","took":25}]},{"tick":449,"deliveries":[{"tin":6,"kitchen":"borivali","took":33}]},{"tick":450,"deliveries":[{"tin":37,"kitchen":"vashi","took":64}]},{"tick":451,"deliveries":[{"tin":24,"kitchen":"mulund","took":35}]},{"tick":452,"deliveries":[{"tin":25,"kitchen":"mulund","took":28}]},{"tick":454,"deliveries":[{"tin":46,"kitchen":"nerul","took":17}]}],"total":281}},"notes":[]},"steps":["tick","tick","tick","tick","tick","tick","tick","tick","tick","tick","tick","tick","tick","tick",{"press":{"change":{"lend":{"kitchen":"vashi"}}}},"tick","tick","tick","tick","tick","tick","tick","tick","tick","tick","tick","tick","tick","tick","tick","tick","tick","tick","tick","tick","tick","tick","tick","tick","tick","tick","tick","tick","tick","tick",{"press":{"change":{"move_handover":["west","south"]}}},"tick","tick","tick","tick","tick","tick","tick","tick","tick","tick","tick","tick","tick","tick","tick","tick","tick","tick","tick","tick","tick","tick","tick","tick","tick","tick","tick","tick","tick","tick","tick","tick","tick","tick","tick","tick","tick","tick","tick","tick","tick","tick","tick","tick","tick","tick","tick","tick","tick","tick","tick","tick","tick","tick","tick","tick","tick","tick","tick","tick","tick","tick","tick","tick","tick","tick","tick","tick","tick","tick","tick","tick","tick","tick","tick","tick","tick","tick","tick","tick","tick","tick","tick","tick","tick","tick","tick","tick","tick","tick","tick","tick","tick","tick","tick","tick","tick","tick","tick","tick","tick","tick","tick","tick","tick","tick","tick","tick","tick","tick","tick","tick","tick","tick","tick","tick","tick","tick","tick","tick","tick","tick","tick","tick","tick","tick","tick","tick","tick","tick","tick","tick","tick","tick","tick","tick","tick","tick","tick","tick","tick","tick","tick","tick","tick","tick","tick","tick","tick","tick","tick","tick","tick","tick","tick","tick","tick","tick","tick","tick","tick","tick","tick","tick","tick","tick","tick","tick","tick","tick","tick","tick","tick","tick","tick","tick","tick","tick","tick","tick","tick","tick","tick","tick","tick","tick","tick","tick","tick","tick","tick","tick","tick","tick","tick","tick","tick","tick","tick","tick"],"furthest":700},"speed":"express","is_playing":false}