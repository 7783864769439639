// The writer's open request for a new lead, with the answers that this person can give.
import locale
import widgets/dialog
import ../../src/lead_requests { ShownRequest }
import ../../src/projects { Overview }
import ./decisions { deciding_on_lead_request }

pub view LeadRequestNotice(project: Overview, request: ShownRequest) {
  live decision = deciding_on_lead_request(request)
  live is_lead = project.role is :lead
  var now = Clock.now()
  live is_waiting = @now < request.wait_ends

  // One long sleep could end late, since a timer stops while the device is asleep.
  task follow_clock {
    run while @is_waiting

    loop {
      await sleep(10s)
      @now = Clock.now()
    }
  }

  fn complete() {
    detail =
      "They'll settle disagreements, send rounds and accept fees in place of the present lead."
    if await dialog.confirm(
      "Make {request.reviewer} the lead?",
      detail,
      accept: "Change the lead",
    ) {
      await @decision.press(seen => await Server.lead_requests.complete(seen))
    }
  }

  <div class="alert warning lead-request">
    <p role="status">
      <b>"{project.writer} has asked for {request.reviewer} to take over as lead."</b>
      if @is_lead { " Unless you refuse, " } else { " Unless the lead refuses, " }
      "{project.writer} can complete this from {locale.date_time(request.wait_ends)}."
    </p>
    <div class="row end">
      if project.allowed.has(:cancel_lead_request) {
        <button
          class="small"
          on.click={await @decision.press(seen => await Server.lead_requests.cancel(seen))}
        >
          if @is_lead { "Refuse the request" } else { "Withdraw the request" }
        </button>
      }
      if project.allowed.has(:request_lead) {
        <button class="small" disabled={@is_waiting} on.click={await complete()}>
          "Complete the request"
        </button>
      }
    </div>
  </div>
}
