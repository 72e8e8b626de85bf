import test_tabs { BrowserTab, css, wait }
import ./study_helpers { add_detail, open_study_of, open_study_with_ages, remove_detail }
import ../../helpers { pick_export }

with test_tabs

// The lines of the counts and of the examples. A CSV writer may put quotes round any cell.
fn export_both(tab: BrowserTab) -> (List<Text>, List<Text>) {
  for item in ["The study's counts (.csv)", "The study's examples (.csv)"] {
    pick_export(tab, item)
  }

  wait(100ms)
  files = tab.downloads().last_items(2).list()
  expect files.map(file => file.name) == ["Study (counts).csv", "Study (examples).csv"]
  sheets = files.map(
    file => file.text().trim_prefix("\u{feff}").replace("\"", "").lines().map(line => Text(line))
  )
  (sheets[0], sheets[1])
}

test "the files are by speaker, with each one's details, and without those who are left out" {
  (counts, examples) = export_both(open_study_with_ages())
  expect counts == [
    "variable,speaker,variant,count,Age",
    "ING,Al,in,0,", "ING,Al,ing,1,", "ING,Dee,in,3,older", "ING,Dee,ing,1,older",
    "ING,Jo,in,1,older", "ING,Jo,ing,0,older", "ING,Kim,in,0,younger", "ING,Kim,ing,0,younger",
    "R,Al,ah,0,", "R,Dee,ah,1,older", "R,Jo,ah,0,older", "R,Kim,ah,0,younger",
  ]
  expect examples == [
    "conversation,line,speaker,variable,variant,status,before,word,after,Age",
    "Bus stop,2,Dee,ING,in,counted,[,walkin',] and talkin' by the car,older",
    "Bus stop,2,Dee,ING,in,counted,[walkin'] and,talkin',by the car,older",
    "Bus stop,2,Dee,R,ah,counted,[walkin'] and talkin' by the,car,,older",
    "Bus stop,3,Al,ING,ing,counted,I was,driving,nothin',",
    "Bus stop,3,Al,ING,in,uncertain,I was driving,nothin',,",
    "Market,2,Dee,ING,in,counted,just,lookin',and thinking,older",
    "Market,2,Dee,ING,ing,counted,just lookin' and,thinking,,older",
    "Market,3,Jo,ING,in,counted,,sellin',it\{T=glottal stop},older",
  ]
}

test "the details' columns are in the order added, and one that's removed has none" {
  set_time_limit(120s)
  tab = open_study_with_ages()
  add_detail(tab, "Accent")
  tab.type("Accent of Dee", "Boston")
  remove_detail(tab, "Age")
  (counts, examples) = export_both(tab)
  expect counts[0] == "variable,speaker,variant,count,Accent" and counts[3] == "ING,Dee,in,3,Boston"
  expect examples[0].ends_with(",after,Accent") and examples[1].ends_with("car,Boston")
  tab.click("Undo")
  expect export_both(tab).0[3] == "ING,Dee,in,3,older,Boston"
}

test "a tag with no speaker is Unnamed's, and no title or value can run as a formula" {
  tab = open_study_of([("=1+1", `car{R=r}`)])
  add_detail(tab, "Age")
  tab.type("Age of Unnamed", "=2")
  (counts, examples) = export_both(tab)
  expect counts[1] == "R,Unnamed,r,1,'=2" and examples[1] == "'=1+1,1,Unnamed,R,r,counted,,car,,'=2"
}
