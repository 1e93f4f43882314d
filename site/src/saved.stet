// What the browser keeps between visits.
import storage
import tab
import ./manners { Rule }
import ./night { Night }
import ./records { Best, Records }

live draft_slot = storage.slot("huddle.draft", manners.starter)
live records_slot = storage.slot("huddle.records", Records {})

pub live last_draft = @draft_slot.value
pub live bests = @records_slot.value

pub fn keep_draft(rules: List<Rule>) { @draft_slot.set(rules) }

pub fn keep_if_best(record: Night) {
  attempt = Best { storm: record.storm, score: record.score(), rules: record.rules }
  @records_slot.change(it => it.offer(attempt))
}

// A hidden tab may be put to sleep, and then doesn't hear what the others save.
task catch_up {
  run while tab.visible

  @draft_slot.read_again()
}
