import ./roster { parse }
import ./samples { header }

// Joins the files 1.csv, 2.csv and so on, each given as text such as "Ann,Alto,yes/Bea,Bass,no".
// Returns everyone's names, or else the refusal.
fn joined(files: [Text]) -> Text {
  var everyone = Ensemble()
  for index, file in files {
    rows = file.split('/').map(row => row.replace(",yes", ",C4,C5,yes").replace(",no", ",C4,C5,no"))
    choir = parse(header + rows.join("\n"))
    everyone.add(Roster { file_name: "{index + 1}.csv", singers: choir.singers }) catch e {
      return "{e}"
    }
  }

  everyone.choir().singers.map(singer => singer.name).join(", ")
}

test "the choir has the singers of every roster" {
  expect joined(["Ann,Alto,yes/Bea,Alto,no", "Cat,Alto,yes", "Ned,Bass,no"]) == "Ann, Bea, Cat, Ned"
}

test "nobody can be available in two rosters, even in another section" {
  name = each("Zoë O'Neil", "ZOË  o'neil", "Zoë\u{a0}O’Neil", "Zoë O'Neil\u{200b}")
  expect joined(["Ann,Alto,yes", "Zoë O'Neil,Alto,yes", "Bea,Alto,yes", "{name},Tenor,yes"])
    == "{name} is listed twice, here and in 2.csv; if these are two people, give them different names"
      + "; if it's one person, mark her available in just one file"
}

test "a name that's available in at most one roster is one person's" {
  (first, second, kept) = each(("yes", "no", "Ann"), ("no", "yes", "ANN"), ("no", "no", "Ann"))
  expect joined(["Ann,Alto,{first}", "ANN,Alto,{second}"]) == kept
}

test "an unavailable row doesn't hide a repeat" {
  expect joined(["Ann,Alto,no", "Ann,Alto,yes", "Ann,Alto,no", "Ann,Alto,yes"])
    .starts_with("Ann is listed twice, here and in 2.csv;")
}
