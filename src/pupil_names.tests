import server/scenarios
import ./account
import ./helpers { as_pupil, class_of, friday_class, invited, listed, rename_pupil, renaming }
import ./main { play }
import ./pupils

with scenarios

// ## Tidying

test "a name's spacing is tidied, and one with nothing to see isn't a name" {
  play(() => {
    ms_okafor = class_of(["Kim\u{a0} Park", "\u{200e}"])
    expect ms_okafor.send(Server.pupils.list()).map(it => "{it.name}: {it.username}")
      == ["Kim Park: kim"]
    expect rename_pupil(ms_okafor, "Kim Park", "\u{ad}") fails e
      and e.message == "Enter a name that can be seen."
  })
}

test "a blank Braille cell is a space, so it isn't a name by itself" {
  play(() => {
    ms_okafor = class_of(["Kim\u{2800}Park", "\u{2800}"])
    expect ms_okafor.send(Server.pupils.list()).map(it => "{it.name}: {it.username}")
      == ["Kim Park: kim"]
    expect rename_pupil(ms_okafor, "Kim Park", "\u{2800}") fails e
      and e.message == "Enter a name that can be seen."
  })
}

// ## When two names are the same

// Each row has the ways of writing one letter, and no two rows are the same letter.
const spellings: List<List<Text>> = [
  ["i", "I", "ı", "İ", "I\u{307}", "i\u{307}", "I\u{200d}\u{307}"],
  ["í", "Í", "i\u{301}", "ı\u{301}"],
  ["î", "Î", "I\u{302}"],
  ["ï", "Ï"],
  ["ị", "Ị", "İ\u{323}", "Ị\u{307}"],
  ["z", "Z"],
  ["ż", "Ż", "z\u{307}"],
  ["s", "S"],
  ["ş", "Ş"],
  ["\u{456}", "\u{406}"],  // Cyrillic, which only looks like i
  ["\u{2801}"],            // a Braille cell that has a dot
  [" ", "\u{a0}", "\u{2800}", " \u{2800}\u{200b} "],
  ["", "\u{200b}"],
]

test "two names read the same just when they have the same letters" {
  (row, other_row) = (each(0..spellings.size), each(0..spellings.size))
  for one in spellings[row] {
    for other in spellings[other_row] {
      expect (as_read("Mi{one}a") == as_read("Mi{other}a")) == (row == other_row)
    }
  }
}

test "no letter of any alphabet reads differently in another case" {
  for code in 0..0x2_0000 {
    letter = Char.of(code) else continue
    expect as_read("{unicode.upper_char(letter)}") == as_read("{unicode.lower_char(letter)}")
  }
}

test "a stray or invisible space doesn't tell two names apart" {
  twin = each("Ann  Lee", "Ann\u{a0}Lee", "Ann \tLee", "Ann Lee\u{200b}")
  play(() => {
    ms_okafor = class_of(["Ann Lee"])
    expect ms_okafor.send(Server.pupils.add(twin)) fails e and e.message.contains("Add an initial")
  })
}

test "a Turkish i or a blank Braille cell doesn't tell two names apart, but another accent does" {
  twin = each("ipek", "ışık", "Ann\u{2800}")
  play(() => {
    ms_okafor = class_of(["Ann", "Bo", "İpek", "Işık", "Zoe", "Zoë"])
    expect ms_okafor.send(Server.pupils.add(twin)) fails e and e.message.contains("Add an initial")
    expect rename_pupil(ms_okafor, "Bo", twin) fails e and e.message.contains("Add an initial")
  })
}

table Gap   | text: Str {
  space     | " "
  tab       | "\t"
  no_break  | "\u{a0}"
  thin      | "\u{2009}"
  wide      | "\u{3000}"
  next_line | "\u{2028}"
  braille   | "\u{2800}"
}

table Unseen    | text: Str {
  nothing       | ""
  zero_width    | "\u{200b}"
  joiner        | "\u{200d}"
  soft_hyphen   | "\u{ad}"
  left_to_right | "\u{200e}"
  byte_order    | "\u{feff}"
  control       | "\u{1}"
}

table FirstName | text: Str    | reads_as: Str {
  plain         | "Zoe"        | "zoe"
  capitals      | "ZOE"        | "zoe"
  accented      | "Zo\u{eb}"   | "zoë"
  combined      | "Zoe\u{308}" | "zoë"
}

type Padding = List<(Unseen, Gap)> where it.size <= 2

// A way of typing or pasting a name, of which only the first name and the initial can be seen.
data Spelling {
  start: Padding,
  first_name: FirstName,
  middle: Padding,
  gap: Gap,
  has_initial: Bool,
  end: Padding,
  last: Unseen,
}

fn Spelling.text(self) -> Text {
  surname = if @has_initial { "Park B" } else { "Park" }
  first = "{padded(@start)}{@first_name.text}{padded(@middle)}"
  "{first}{@gap.text}{surname}{padded(@end)}{@last.text}"
}

fn padded(padding: Padding) -> Text {
  padding.map(((unseen, gap)) => "{unseen.text}{gap.text}").join("")
}

test "a name is refused just when it reads as a classmate's" (one: Spelling, other: Spelling) {
  set_time_limit(5m)
  are_twins =
    one.first_name.reads_as == other.first_name.reads_as and one.has_initial == other.has_initial
  play(() => {
    ms_okafor = class_of([one.text(), "Bo"])
    id = listed(ms_okafor, "Bo").id
    change = renaming(ms_okafor, "Bo", other.text())
    expect ms_okafor.post_call(change).status() == if are_twins { 400 } else { 200 }
    ms_okafor.send(Server.pupils.remove(id))
    adding = Server.pupils.add(other.text())
    expect ms_okafor.post_call(adding).status() == if are_twins { 400 } else { 200 }
  })
}

// ## Usernames

test "a name that's written surname first gets its username from the word after the comma" {
  play(() => {
    pasted: [Str] = ["Smith, Ann", "Jones,Cy", "de la Cruz, Zoë Marie", "Eve,", "Dee Lee"]
    ms_okafor = class_of(["Ann", "Bo"])
    ms_okafor.send(Server.pupils.add(pasted.join("\n")))
    expect pasted.map(name => listed(ms_okafor, name).username)
      == ["ann2", "cy", "zoe", "eve", "dee"]

    // README.md gives this limit.
    ms_okafor.send(Server.pupils.add("Dee Lee, Jr."))
    expect listed(ms_okafor, "Dee Lee, Jr.").username == "jr"
  })
}

test "a username isn't an adult's, a number after a comma, or longer than 20 letters" {
  play(() => {
    pasted: [Str] = ["Lee Wong", "Park, 2", "Wolfeschlegelsteinhausen Bergerdorff"]
    ms_okafor = friday_class([("Ann", "PAAPP"), ("Bo", "PPPPP")])
    _ = invited("lee")
    ms_okafor.send(Server.pupils.add(pasted.join("\n")))
    expect pasted.map(name => listed(ms_okafor, name).username)
      == ["lee2", "park", "wolfeschlegelsteinha"]
  })
}

test "a pupil who has their surname for a username still signs in with it" {
  play(() => {
    ms_okafor = class_of(["Smith"])
    rename_pupil(ms_okafor, "Smith", "Smith, Bo")
    expect as_pupil(ms_okafor, "Smith, Bo").send(Server.account.me()).username == "smith"
  })
}

table GivenName | text: Str   | username: Str {
  short         | "Cy"        | "cy"
  accented      | "Zoë"       | "zoe"
  with_middle   | "Ann Marie" | "ann"
  hyphenated    | "Mary-Jo"   | "maryjo"
  no_latin      | "明"        | "pupil"
}

table Surname | text: Str {
  plain       | "Smith"
  three_words | "de la Cruz"
  apostrophe  | "O'Neil"
}

type Order = given_first | given_alone | stray_comma | surname_first | with_suffix

// A name as a school's list may have it, with any padding around its commas.
data ListEntry { given: GivenName, surname: Surname, order: Order, before: Padding, after: Padding }

fn ListEntry.text(self) -> Text {
  comma = "{padded(@before)},{padded(@after)}"
  match @order {
    :given_first => "{@given.text} {@surname.text}"
    :given_alone => "{@given.text}{comma}"
    :stray_comma => "{@given.text} {@surname.text}{comma}"
    :surname_first => "{@surname.text}{comma}{@given.text}"
    :with_suffix => "{@surname.text}{comma}{@given.text}{comma}Jr."
  }
}

test "a username comes from the first name, however the list is written" (entry: ListEntry) {
  set_time_limit(5m)
  play(() => {
    expect class_of([entry.text()]).send(Server.pupils.list()).map(it => it.username)
      == [entry.given.username]
  })
}
