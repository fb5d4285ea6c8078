// The phrases that several views share.
import ./catalog { Sheet }
import ./plans { Path }

pub fn years(count: Int) -> Text {
  if count == 0 { "under a year" } else { count.with_noun("year", "years") }
}

pub fn title(path: Path, sheet: Sheet) -> Text {
  match path {
    :replace => "Replace it now"
    :try_part(fault, _, _) => "Try a new {sheet.faults[fault].name.lower_ascii()}"
    :diagnose => "Pay for a diagnosis"
  }
}

// The class that gives a path its color.
pub fn tone(path: Path) -> Literal {
  match path {
    :replace => "tone-replace"
    :try_part(_, _, _) => "tone-part"
    :diagnose => "tone-repair"
  }
}
