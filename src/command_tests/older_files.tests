// Files that a build from before drops created.
import server/scenarios { read_file_bytes, run_command, write_file }
import ../header
import ../main { on_empty_disk, output, refused }
import ../shape { Shape }

test "a move works in an older file that has no room for a drop" with scenarios {
  on_empty_disk(() => {
    sizes = Shape { page_size: each(108, 127), value_size: 4, has_short_header: true }
    write_file("old", header.new_file(sizes)[..header.drop_at])
    for key in 1..=12 { expect output("put old {key} v{key}") == "" }
    expect output("move old 1 99") == ""
    expect output("scan old --to 2") + output("scan old --from 12") == "2 v2\n12 v12\n99 v1\n"
  })
}

test "a drop refuses an older file that has no room for it, and changes nothing" with scenarios {
  on_empty_disk(() => {
    sizes = Shape { page_size: each(108, 127), value_size: 4 }
    write_file("old", header.new_file(Shape { ..sizes, has_short_header: true })[..header.drop_at])
    expect output("create new --page-size {sizes.page_size} --value-size 4") == ""
    for name in ["old", "new"] { expect output("put {name} 1 a") == "" }

    before = read_file_bytes("old")
    expect run_command("drop old --to 1")
      == refused(3, "an older build made this file, and left no room in it for a drop")
    expect read_file_bytes("old") == before and output("scan old") == "1 a\n"
    expect output("drop new --to 1") == "dropped 1\n"
  })
}
