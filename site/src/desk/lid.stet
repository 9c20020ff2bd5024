import ../rules/marks { Mark }

// A tin's lid, close enough to read.
pub view Lid(mark: Mark) {
  <svg
    class="lid kitchen-{mark.kitchen.name}"
    viewBox="-40 -40 80 80"
    role="img"
    aria-label="A lid from {mark.kitchen.title}, marked {mark.code()}"
  >
    <rect class="steel" x="-39" y="-8" width="78" height="16" rx="4"/>
    <circle class="steel" r="34"/>
    <circle class="paint" r="28"/>
    <path class="shine" d="M-23-7a24 24 0 0 1 10-13"/>
    <text y="-2">{mark.office.code}</text>
    <text y="19">"{mark.desk}"</text>
  </svg>
}
