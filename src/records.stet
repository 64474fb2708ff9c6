// What the service knows about the company.
import json { Json }
import sql { Row }

const id_characters = ascii_set_where(c => c is 'a'..='z' | '0'..='9' | '-' | '_')

// The company's own id for a person, such as an employee number.
pub type PersonId = Text where is_id(it), "must be 1 to 40 of a-z, 0-9, - and _"

fn is_id(text: Str) -> Bool {
  1 <= text.size <= 40 and text.bytes.all(byte => id_characters.has(byte))
}

pub type Name = Text
  where not it.is_blank() and it.size <= 200, "must be 1 to 200 bytes, and not blank"

pub type Money = Decimal(2)
pub type Salary = Money where 0 <= it <= 10_000_000_000

pub data Person is Json, Row {
  id: PersonId,
  name: Name,
  title: Name,
  salary: Salary,
  manager: PersonId?,  // none for the person at the top
  team: Name? = none,  // the name of the team that they lead
}

// What a vacancy offers.
pub data Opening is Json, Row { title: Name, manager: PersonId, salary: Salary }
