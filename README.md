# Alert Desk Approvals

An HTTP service on Postgres for a county warning desk. Authors draft alerts, supervisors approve
them, and an alert with enough approvals is mailed to the subscriber lists for its area.
