import ./model { over }

const first_draft: Plan = [none, over(0, 1), none, none]

test "a damaged draft or best is left out, and the entries around it are kept" {
  damage = each(`[{"upper":0,"under":2}]`, `[{"upper":1}]`, "[7]", `"1"`, "1.5", `{}`)
  text = `{"drafts":{"9":[],"3":?,"1":[null,{"upper":0,"under":1},null,null]},"bests":{"1":1,"3":?,"2":2}}`
  record = Record.read(text.replace("?", damage)) else panic("nothing was read")
  expect record.drafts.keys() == ["9", "1"] and record.drafts["1"] == first_draft
  expect record.bests.keys() == ["1", "2"] and record.bests.values() == [1, 2]
}

test "a damaged tassel is left out, and every other entry is kept" {
  damage = each("7", "null", "true", `"torn"`, `["earned"]`, `{}`)
  text = `{"drafts":{"9":[]},"bests":{"3":1},"tassels":{"1":"earned","3":?,"2":"given_up"}}`
  record = Record.read(text.replace("?", damage)) else panic("nothing was read")
  expect record.tassels.keys() == ["1", "2"] and record.tassels.values() == [:earned, :given_up]
  expect record.drafts.keys() == ["9"] and record.bests.keys() == ["3"]
}

test "damage to one table costs the others nothing" {
  record = Record.read(`{"bests":7,"tassels":{"1":"earned"}}`) else panic("nothing was read")
  expect record.tassel(levels.journey[0]) == some(:earned)
  other = Record.read(`{"bests":{"1":1},"tassels":7}`) else panic("nothing was read")
  expect other.medal(levels.journey[0]) == :gold and other.tassels.is_empty()
}

test "the bests are kept if the drafts aren't even a table" {
  record = Record.read(`{"drafts":7,"bests":{"1":1}}`) else panic("nothing was read")
  expect record.drafts.is_empty() and record.medal(levels.journey[0]) == :gold
}

test "text that isn't a JSON object is no record" {
  expect Record.read(each("", "nonsense", "[1]", `{"bests":{"1":1}`)) is none
}

fn with_built(ids: [Str]) -> Record { Record { bests: Map.of(ids, id => (Text(id), 9)) } }

test "the page resumes at the first unbuilt bridge, or at the last once all are built" {
  expect with_built([]).resume_id() == "1"
  expect with_built(["1", "2", "4", "steep-3"]).resume_id() == "3"
  expect with_built(levels.journey.map(level => level.id[..])).resume_id() == "12"
}
