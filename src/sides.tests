// Choosing the left or the right side with s.
import ./desk { Desk, beside, report_after, screen_after }
import ./samples

// The lungs aren't mirror images, so two of their parts are on one side without being pairs.
fn thorax(
  lingula: Str = "Lingula (left)",
  middle_lobe_model: Str = "mid.glb,0,30,Middle lobe (right)",
) -> Desk {
  structures = """
    Superior lobe,yes,Thorax,Respiratory,
    Middle lobe (right),no,Thorax,Respiratory,
    {lingula},no,Thorax,Respiratory,
    Left ventricle,no,Thorax,Heart,
    """
  models = """
    sup_l.glb,0,100,Superior lobe (left)
    sup_r.glb,0,200,Superior lobe (right)
    {middle_lobe_model}
    lingula.glb,0,4,Lingula (left)
    lv.glb,0,5000,Left ventricle
    """
  Desk.with_catalog(samples.from_rows(structures, models))
}

fn expect_list(desk: Desk, files: Str, totals: Str) {
  first_words = desk.app.editor.planned.report.map(line => Text(line.cut(' ').0))
  expect first_words.filter(word => word.ends_with(".glb")).join(" ") == files
  expect desk.app.wants_print and desk.app.editor.planned.report.has("Total: {totals}")
}

test "s shows one side, with the structures that have none, and only those are marked" {
  list = report_after("si")
  expect list.contains("Femur (left)") and list.contains("Sacrum")
  expect not list.contains("Femur (right)") and screen_after("si").contains("43 included")
  expect screen_after("ss").contains("Atrium (right)") and screen_after("sss") == screen_after("")
}

test "a right-side shot has nothing that's only on the left" {
  var desk = thorax(each("Lingula (left)", "Lingula (LEFT)"))
  expect beside(desk.press("ss"), "▾ Whole body") == "3"
  _ = desk.press("ip")
  expect_list(desk, "lv.glb mid.glb sup_r.glb", "3 files, 5,230 polygons")
}

test "a one-sided structure is marked with its own side, or with both" {
  (keys, files, totals) = each(
    ("sip", "lingula.glb lv.glb sup_l.glb", "3 files, 5,104 polygons"),
    ("ip", "lingula.glb lv.glb mid.glb sup_l.glb sup_r.glb", "5 files, 5,334 polygons"),
    ("ssxsip", "lingula.glb sup_l.glb", "2 files, 104 polygons"),
  )

  var desk = thorax()
  _ = desk.press(keys)
  expect_list(desk, files, totals)
}

test "a combined model may bring along a structure of the other side, and the list names it" {
  var desk = thorax(middle_lobe_model: "both.glb,0,34,Middle lobe (right); Lingula (left)")
  _ = desk.press("ssip")
  expect_list(desk, "both.glb lv.glb sup_r.glb", "3 files, 5,234 polygons")
  expect desk.app.editor.planned.text()
    .ends_with("Not selected, but in these files (1):\n  Lingula (left): in both.glb\n")
}

test "changing sides keeps her marks" { expect report_after("sis") == report_after("si") }
