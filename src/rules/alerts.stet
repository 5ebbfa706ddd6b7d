// The rules on alerts.

part of rules

pub fn check_alerts(before: State, after: State, edit tx: Tx) {
  kept_leads_keep_alerts = tx.keeps_rule(
    "only a quality lead raises or withdraws an alert, in their own name, and its record is only added to",
    leads_keep_alerts(before, after, tx),
  )
  proved require kept_leads_keep_alerts

  kept_alerts_record_their_runs = tx.keeps_rule(
    "a new alert records the runs that it covers, and declares that its ingredient has nuts",
    alerts_record_their_runs(before, after),
  )
  proved require kept_alerts_record_their_runs
}

fn leads_keep_alerts(before: State, after: State, tx: Tx) -> Bool {
  is_lead = access.role_of(tx.role) == :quality_lead
  after.alerts.all_changes(before.alerts, (_, was, now) => {
    is_lead and is_next_alert_stage(was, now, before.stamp(tx))
  })
}

fn alerts_record_their_runs(before: State, after: State) -> Bool {
  after.alerts.all_changes(before.alerts, (_, was, now) => {
    was is not none
      or (now is some(alert)
        and alert.covered.value == tracing.trace(before, alert)
        and after.ingredients.get(alert.ingredient)?.contains_nuts == true)
  })
}

fn is_next_alert_stage(before: Alert?, after: Alert?, stamp: Stamp) -> Bool {
  now = after else return false
  was = before else return now.stands() and now.raised == stamp
  now == was
    or (was.stands()
      and now.withdrawal?.stamp == stamp
      and now == (Alert { ..was, withdrawal: now.withdrawal }))
}
