// The names, phrases and colors that the report and the views share.
import ./answers { Answers }
import ./catalog { FaultId, Sheet }
import ./plans { Path }
import ./quote { Choice }

pub fn years(count: Int) -> Text {
  if count == 0 { "under a year" } else { count.with_noun("year", "years") }
}

// A fault's part, as it's written in the middle of a sentence.
pub fn part_name(fault: Int, sheet: Sheet) -> Text { sheet.faults[fault].name.lower_ascii() }

pub fn title(path: Path, sheet: Sheet) -> Text {
  match path {
    :replace => "Replace it now"
    :try_part(fault, _, _) => "Try a new {part_name(fault, sheet)}"
    :diagnose => "Pay for a diagnosis"
  }
}

// The class that gives a path its color.
pub fn tone(path: Path) -> Literal {
  match path {
    :replace => "tone-replace"
    :try_part(_, _, _) => "tone-part"
    :diagnose => "tone-repair"
  }
}

// The part that the technician named.
pub fn found_part(answers: Answers) -> Text {
  answers.finding.map(fault => part_name(fault, answers.appliance.sheet())) else "part"
}

pub fn choice_title(choice: Choice, answers: Answers) -> Text {
  match choice {
    :repair => "Accept the quote"
    :replace => "Replace it now"
    :fit(_) => "Fit the {found_part(answers)} yourself"
    :elsewhere(_) => "Use the other repairer"
  }
}

pub fn choice_tone(choice: Choice) -> Literal {
  match choice {
    :repair => "tone-repair"
    :replace => "tone-replace"
    :fit(_) => "tone-part"
    :elsewhere(_) => "tone-elsewhere"
  }
}

// Writes a chance that's in tenths of a percent.
pub fn percent(tenths: Int) -> Text {
  if tenths == 0 { "<0.1%" } else { "{tenths / 10}.{tenths % 10}%" }
}

// The letter that marks a fault in the drawing and in the tables.
pub fn letter(fault: FaultId) -> Text { "ABCDEF"[fault..fault + 1] }
