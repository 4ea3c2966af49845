// A lemma about the rows that a truck's visits record.
part of history

pub proof fn stays_recorded(row: Visit, before: [Visit], after: [Visit]) {
  require is_recorded(row, before), every visit in before { is_recorded(visit, after) }
  claim is_recorded(row, after)
}
