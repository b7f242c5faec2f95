import json
import ./ledgers { Ledger }

const notice = "PRIVATE: this report undoes the pooling. Never share it with researchers."

test "the first build's ledgers and reports are recognized" {
  expect recognize(
    each(
      `{"releases":1,"cohorts":[]}`,
      `{"releases":12,"cohorts":[{"minimum":1,"households":[{"path":"N/A/a/1","digests":["1"]}]}]}`,
    )
  ) == :ledger

  title = each("Release 1000", "Dry run")
  summary = "1,200 households in 1 group, 0 files withheld"
  expect recognize("{title}: {summary}\nMinimum: 1 household\n{notice}\n\nWarnings\n") == :report
}

test "an empty ledger is recognized" { expect recognize(json.encode(Ledger())) == :ledger }

test "a form may look a little like them" {
  expect recognize(
    each(
      "",
      `{"releases":1}`,
      `{"releases":,"cohorts":[]}`,
      `{"releases":2,"cohorts":["elders"]}`,
      `{"releases":2,"cohorts":[],"boats":1}`,
      "Release 1: yes\nMinimum: 5 households\n",
      "{notice}\n",
      "Name: none\nMinimum: 5 households\n{notice}\n",
    )
  ) is none
}
