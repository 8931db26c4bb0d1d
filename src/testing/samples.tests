// Builds forms from text, and has the sample wording that several files' tests share.
import ../form_file
import ../forms { Mistake }
import ../master { Master }

pub fn master_of(questions: Str) -> Master { Master(form_file.parse("title: Test\n{questions}")) }

// These two take a whole file, with its title.
pub fn outline_of(source: Str) -> Text { Master(form_file.parse(source)).outline() }

pub fn refusal(source: Str) -> Text {
  _ = form_file.parse(source) catch Mistake(found) { return "{found.line}: {found.message}" }
  "accepted"
}

pub const states: List<Text> = [
  "Alabama", "Alaska", "Arizona", "Arkansas", "California", "Colorado", "Connecticut", "Delaware",
  "Florida", "Georgia", "Hawaii", "Idaho", "Illinois", "Indiana", "Iowa", "Kansas", "Kentucky",
  "Louisiana", "Maine", "Maryland", "Massachusetts", "Michigan", "Minnesota", "Mississippi",
  "Missouri", "Montana", "Nebraska", "Nevada", "New Hampshire", "New Jersey", "New Mexico",
  "New York", "North Carolina", "North Dakota", "Ohio", "Oklahoma", "Oregon", "Pennsylvania",
  "Rhode Island", "South Carolina", "South Dakota", "Tennessee", "Texas", "Utah", "Vermont",
  "Virginia", "Washington", "West Virginia", "Wisconsin", "Wyoming",
]

// The lines of a form file that offer these choices. The id of "New York" is new_york.
pub fn choice_lines(labels: [Text]) -> Text {
  labels.map(label => "choice {label.lower_ascii().replace(" ", "_")}: {label}").join("\n")
}

// The lines of an outline for these choices, each followed by `direction`.
pub fn box_lines(labels: [Text], direction: Str = "") -> Text {
  labels.map(label => "    [ ] {label}{direction}").join("\n")
}
