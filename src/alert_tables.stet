// The tables that hold an alert. Any module may read them, but only alert_store.stet changes them.
import sql
import server/tables

pub type Alerts {}
Alerts is tables.Shared { name = "alert" }

pub type Revisions {}
Revisions is tables.Shared { name = "revision" }

pub type Approvals {}
Approvals is tables.Shared { name = "approval" }

pub fn alerts() -> sql.Rows<Alerts> { Alerts.rows().read_only() }

pub fn revisions() -> sql.Rows<Revisions> { Revisions.rows().read_only() }

pub fn approvals() -> sql.Rows<Approvals> { Approvals.rows().read_only() }

// package.stet keeps this for alert_store.stet, which adds new alerts.
pub fn writable_alerts() -> sql.Writable<Alerts, sql.Everyone> { Alerts.rows() }
