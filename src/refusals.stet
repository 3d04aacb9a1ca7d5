// What a caller is told when an alert's rules refuse their request.
import error
import ./alert { Refusal }
import ./database
import ./wording

pub fn error_for(refusal: Refusal) -> error.Error {
  match refusal {
    :wrong_role => error.forbidden("Your role can't do that.")
    :no_such_revision => error.not_found("The alert has no such revision.")
    :already_queued =>
      error.conflict("The alert is already approved and queued.", code: "{refusal}")
    :stale_revision => error.conflict("That isn't the alert's latest revision.", code: "{refusal}")
    :too_many_revisions =>
      error.conflict("The alert has all the revisions it can.", code: "{refusal}")
    :own_text => error.forbidden("You wrote or edited this alert.", code: "{refusal}")
    :already_approved => error.conflict("You've already approved this revision.", code: "{refusal}")
    :past_expiry => error.with_field(error.bad_request("must be in the future"), "expires_at")
    :expired => error.conflict("{database.expired_message}", code: "{refusal}")
    :wrong_area => error.conflict("A follow-up keeps the earlier alert's area.", code: "{refusal}")
    :not_queued => error.conflict("A draft can't be followed.", code: "{refusal}")
    :superseded => error.conflict("A follow-up has superseded the alert.", code: "{refusal}")
    :same_area => error.conflict("The alert is already for that area.", code: "{refusal}")
    :invisible_headline => invisible("headline")
    :invisible_text => invisible("text")
    :retry_of_expired => error.conflict("The alert is expired.", code: "expired")
    :retry_of_superseded => error.conflict("The alert is superseded.", code: "superseded")
  }
}

fn invisible(field: Str) -> error.Error {
  error.with_field(error.bad_request("{wording.invisible_message}"), field)
}

// An approval that's too late only at its commit is refused by the database, which gives no code.
pub fn with_code_of_rule(e: error.Error) -> error.Error {
  if e.cause is :rejected and e.reason == database.expired_message {
    error_for(:expired)
  } else {
    e
  }
}
