// What the court knows about someone who has an account.
import server/store

pub type Name = Text
  where not it.is_blank() and it.char_count() <= 100, "Enter a name of up to 100 characters."

pub type BarNumber = Text
  where not it.is_blank() and it.char_count() <= 30, "Enter a bar number of up to 30 characters."

// Whoever has a bar number is on the roll of lawyers.
pub data Profile { name: Name, bar_number: BarNumber? = none, firm: Name? = none }

// The flags repeat what the account's own record says, since the rules of service can't read that.
pub data Person { profile: Profile, is_invited: Bool = false, is_disabled: Bool = false }

pub type People = store.Table<Text, Person>  // by account id

pub fn Person.new(name: Name) -> Person { Person { profile: Profile { name } } }

pub fn name_of(people: People, id: Str) -> Text { people.get(id)?.profile.name else "" }

pub fn can_sign_in(people: People, id: Str) -> Bool {
  people.get(id) is some(person) and not person.is_invited and not person.is_disabled
}
