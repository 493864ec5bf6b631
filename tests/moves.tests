// A page that drops some or all of the tags moves items between lists.
import writeback { Rule }
import ./page { Page }

const first_row = `[{"id":1,"host":"a","owner":"ann"},{"id":2}]`
const second_row = `[{"id":1,"host":"b","owner":"bob"},{"id":3}]`

fn rows() -> Page {
  rules = [Rule.omit("/rows/*/*/owner"), Rule.key("/rows/*/*/id")]
  Page("\{\"rows\":[{first_row},{second_row}]}", rules)
}

test "a key doesn't stand in for a tag in a row, even if another item there has its own" {
  var page = rows()
  if each(true, false) {
    second = page.get("rows/0/1")
    page.put("rows/0/1", page.get("rows/1/1"))
    page.put("rows/1/1", second)
  }

  for row in 0..2 { page.delete("rows/{row}/0/_item_tag") }
  page.expect_refusal(:untagged_item, "/rows/0/0")
}

test "rows that have every tag can be exchanged" {
  var page = rows()
  page.move_to_end("rows", 0)
  expect page.save() == "\{\"rows\":[{second_row},{first_row}]}"
}
