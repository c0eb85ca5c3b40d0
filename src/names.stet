// The names of gifts, proposals, projects and services.

// There are no capitals, so that a gift can't miss its project over how the name was typed.
pub type Name = Text where is_name(it)

fn is_name(text: Str) -> Bool {
  1 <= text.size <= 40 and text.bytes.all(c => c is 'a'..='z' | '0'..='9' | '-' | '_' | '.')
}

// A service belongs to one project, and is written project/name.
pub data ServiceId { project: Name, name: Name }

pub ServiceId is Ordered

pub fn ServiceId.parse(word: Str) -> ServiceId? {
  pattern = try Pattern.parse(word)
  ServiceId { project: try pattern.project, name: try pattern.name }
}

pub fn ServiceId.text(self) -> Text { "{@project}/{@name}" }

// Picks out some services. A part that's none is written `*`, and matches any name.
pub data Pattern { project: Name?, name: Name? }

pub fn Pattern.parse(word: Str) -> Pattern? {
  [project, name] = word.split('/').list()[..] else return none
  Pattern {
    project: if project == "*" { none } else { try Name.of(project) },
    name: if name == "*" { none } else { try Name.of(name) },
  }
}

pub fn Pattern.matches(self, service: ServiceId) -> Bool {
  (@project is none or @project == service.project) and (@name is none or @name == service.name)
}

pub fn Pattern.text(self) -> Text { "{@project else "*"}/{@name else "*"}" }

test "a pattern reads back as it was written" {
  word = each("*/*", "clinic/*", "*/storage", "clinic/storage")
  expect Pattern.parse(word)?.text() == word
}

expect Pattern.parse(each("", "*", "clinic", "clinic/", "a/b/c", "Clinic/*", "cl*/db")) is none
expect ServiceId.parse("clinic/db")?.text() == "clinic/db"
expect ServiceId.parse(each("clinic/*", "*/db", "db")) is none
