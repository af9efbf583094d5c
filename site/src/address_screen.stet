// Where a coordinator corrects a request's address, so that the right digs are found for it.
import editing { Draft }
import router
import ../../src/reports
import ../../src/requests
import ./layout { Shell }
import ./place_fields { SpotFields }

view AddressScreen(id: Int) at "/requests/{id}/address" in Shell {
  live details = await Server.requests.details(id)
  var spot = Draft.of(@details.summary.spot)

  <title>"Correct the address"</title>
  <header>
    <hgroup>
      <h1>"Correct the address"</h1>
      <p>
        "The wait still counts from the first report. If that patch already has an open request, this one joins it. That can't be undone."
      </p>
      <p>
        "If just one of the two is booked, that booking is kept. If both are, one is dropped: a booking that's still firm is preferred, then the sooner, then the one already there. You may have to confirm it again."
      </p>
    </hgroup>
  </header>
  <form
    class="card form-card"
    edits={edit @spot}
    key={id}
    on.submit={
      await Server.reports.correct_address(id, form)
      router.push("/requests/{id}")
    }
  >
    <SpotFields spot={edit @spot}/>
    <footer>
      <button type="button" on.click={router.push("/requests/{id}")}>"Back"</button>
      <button class="primary">"Save"</button>
    </footer>
  </form>
}
