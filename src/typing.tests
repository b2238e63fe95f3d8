// Keys that arrive together, as they do over a slow connection or while a list is being worked out.
// These tests run the real main, since that's where bytes become keys.
import server/scenarios
import ./shots { expect_shot, finish, in_studio, press, start, write_shot }

const escape = "\x1b"
const vein_shot = "include Popliteal vein (left) | exclude Tibial nerve (left)"

test "Esc and then a new search, all at once, leave the shot alone" with scenarios {
  in_studio(() => {
    write_shot(vein_shot)
    process = start()
    _ = press(process, "/nerve\t")
    top_line = press(process, "{escape}/scap").lines()[0]
    expect_shot(vein_shot)
    expect process.exit_code() is none and top_line.starts_with(" / scap ")
    expect top_line.contains("both sides") and top_line.contains("1 included, 1 excluded")
  })
}

test "Esc and the next key are two keys in a search, and at the question about quitting"
    with scenarios {
  in_studio(() => {
    (earlier, keys, file, polygons) = each(
      ("", "/nerve{escape}/left femur\tip", "femur_l_lod0.glb", "48,200"),
      ("/left femur\tiq", "{escape}dp", "femur_l_lod1.glb", "12,050"),
    )

    process = start("studio")
    _ = press(process, earlier)
    list = finish(process, keys)
    expect list.lines()[1].starts_with(file)
    expect list.lines()[2] == "Total: 1 file, {polygons} polygons"
  })
}
