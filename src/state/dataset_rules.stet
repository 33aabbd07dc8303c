// The rules for datasets and their records.
part of state

fn keep_dataset_rules(before: State, after: State, edit tx: Tx) {
  to_steward = after.datasets.all_new_values(
    before.datasets,
    it => it.steward,
    id => before.role(id) is :steward,
  )
  moved_by_admin = after.datasets.all_old_rows(before.datasets, _ => tx.role >= admin_rank)
  kept_stewards = tx.keeps_rule(
    "a dataset goes to a steward, and only an admin moves it",
    to_steward and moved_by_admin,
  )
  proved require kept_stewards

  own_upload = after.datasets.all_changes(before.datasets, (_, was, now) => {
    was is not none or (now is some(dataset) and dataset.steward == tx.user_id)
  })

  kept_uploads = tx.keeps_rule("a dataset is uploaded by its own steward", own_upload)
  proved require kept_uploads

  // A release is sent with its dataset's name.
  only_moved = after.datasets.all_changes(before.datasets, (_, was, now) => {
    was is none
      or (was is some(earlier)
        and now is some(later)
        and later == Dataset { ..earlier, steward: later.steward })
  })

  kept_datasets =
    tx.keeps_rule("a dataset is never removed, and only its steward changes", only_moved)
  proved require kept_datasets

  kept_records =
    tx.keeps_rule("records never change", after.records.all_old_rows(before.records, _ => false))
  proved require kept_records
}
