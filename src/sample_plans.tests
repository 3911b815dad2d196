// Plans shelves for the tests of other modules, with no disk.
import ./catalog
import ./divisions { Limit }
import ./marks { Marks }
import ./model { Row }
import ./plan { Memory, Plan, Settings }
import ./shelf_paths { Entry }
import ./ways

// `by` lists the ways in, as --by does.
pub fn plan_catalog(text: Str, was: Memory, limit: Limit, by: Str = "mixed") -> Plan {
  plan.make(catalog.parse(text), was, Settings { max_entries: limit, ways: ways.parse(by) })
}

pub fn plan_for(rows: [Row], was: Memory, limit: Limit, by: Str = "mixed") -> Plan {
  plan_catalog(model.catalog_of(rows), was, limit, by)
}

// The ranges that may be marked as split, if they had folders.
pub fn ranges_in(marked: Marks) -> List<Text> { marked.cut_apart + marked.rejoined }

pub fn folders_in(entries: [Entry]) -> List<Text> {
  entries.filter(entry => entry.file is none).map(entry => entry.path)
}
