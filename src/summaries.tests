// Short ways for tests to read a casting.
import ./casting { Casting }
import ./season { Pair }
import ./sheet { CastSheet }

pub fn show(leads: Pair?) -> Text {
  if leads is some(pair) { "{pair[0]}-{pair[1]}" } else { "nobody" }
}

pub fn casts(casting: Casting) -> Text { casting.sheets.map(sheet => show(sheet.leads)).join(" ") }

// Each role's understudy and partner, or - if it has none.
pub fn covers_on(sheet: CastSheet) -> Text {
  sheet.understudies
    .map(one => if one is some(named) { "{named.dancer} with {named.partner}" } else { "-" })
    .join(", ")
}

pub const cora_and_dev = "Cora with Dev, Dev with Cora"
pub const emi_and_finn = "Emi with Finn, Finn with Emi"

pub fn covers_in(casting: Casting) -> List<Text> { casting.sheets.map(sheet => covers_on(sheet)) }

pub fn nights_as_understudy(casting: Casting) -> List<Int> {
  casting.shares.map(share => share.understudies)
}
