// The marks on the lids, and the people whose lunches they are.
import ./atlas { Kitchen, Office }

// A lid is painted in its kitchen's colour, and lettered with an office and a desk.
pub data Mark { kitchen: Kitchen, office: Office, desk: Int }

pub fn Mark.code(self) -> Text { "{@office.code} {@desk}" }

pub const tin_count = 50

pub type TinId = Int where 0 <= it < tin_count

pub data Customer { name: Text, mark: Mark }

// Each customer has one tin, whose id is their position here.
pub const customers: List<Customer> = [
  round(:borivali, [:nariman_point], "Asha Bhavin Cyrus Deepa Farida Gopal Hetal Irfan Jyoti"),
  round(:juhu, [:ballard_estate], "Kabir Leela Maria Nikhil Omkar Parveen Rohan Sana Tara"),
  round(:mulund, [:worli], "Uday Vidya Wasim Yash Zarine Anil Bina Chetan Divya"),
  round(:thane, [:colaba], "Esther Firoz Gauri Harpreet Isha Joseph Kavita Lalit Meher"),
  round(
    :vashi,
    [:powai, :film_city],
    "Neha Pranav Rehana Sunil Tanvi Umesh Veena Yusuf Aditi Boman",
  ),
  round(:nerul, [:belapur], "Charu Dinesh Ekta Francis"),
].flat_map(people => people)

// A kitchen's customers, who are shared out among its offices in turn.
fn round(kitchen: Kitchen, offices: [Office], names: Str) -> List<Customer> {
  var people = List<Customer>()
  for index, name in names.split(' ').list() {
    mark = Mark { kitchen, office: offices[index % offices.size], desk: index / offices.size + 1 }
    people.push(Customer { name, mark })
  }

  people
}

const are_codes_distinct = Set.of(customers.map(customer => customer.mark.code())).size == tin_count

// The letters on a lid name just one person.
pub proof fn marks_are_unambiguous() { claim customers.size == tin_count and are_codes_distinct }

expect (customers[0].name, customers[0].mark.code()) == ("Asha", "NP 1")
expect (customers[39].name, customers[39].mark.code()) == ("Sunil", "FC 2")
