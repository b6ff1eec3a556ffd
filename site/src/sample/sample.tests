import ../rules/archive { Archive }
import ../rules/finding
import ../rules/helpers { today }
import ../rules/integrity
import ../rules/missing
import ../rules/wording

fn answer_for(label: Str) -> Text {
  register = cemetery()
  archive = Archive(register, today)
  id = register.graves.keys().first_where(it => register.graves[it].label() == label)
    else panic("no such grave")
  found = finding.find(archive, id, register.graves[id])
  if found.answer is :held(holders) { return wording.names(register, holders) }
  missing.records(archive, register.graves[id], found)
    .map(it => wording.missing_record(register, it))
    .join("; ")
}

test "the sample is a register that the page would accept" {
  integrity.verify(cemetery())
  expect Archive(cemetery(), today).conflict is none
}

expect answer_for("Yew Walk 2") == "Colm Brennan and Sheila Brennan"
expect answer_for("Yew Walk 3") == "The date of Henry Calloway’s death"
expect answer_for("Yew Walk 5") == "The next of kin of Emil Voss"
expect answer_for("Chapel Green 2") == "Gina Marchetti, Elena Brandt and Marcus Brandt"
expect answer_for("Chapel Green 7") == "Daniel Adler"

expect answer_for("Old Ground 1")
  == "A closer date for Nils Lindqvist’s death (Oct 1918); A closer date for Nora Lindqvist’s death (Oct 1918)"

expect answer_for("Old Ground 6") == "The original deed"
expect answer_for("Orchard 2") == "What became of Marek Sobol"
