// The setting for how many approvals an alert needs. main.stet reads it, and gives it to the
// routes.
import settings
import ./alert { RequiredApprovals }

pub data Policy { required_approvals: RequiredApprovals }

// The number that this server asks for. Another on the same database may ask for a different one.
pub fn required_approvals() -> RequiredApprovals { settings.Given<Policy>.get().required_approvals }
