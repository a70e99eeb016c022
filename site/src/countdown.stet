// The time that's left in a turn, or for the host to answer a request.
import icons { Icon }
import ../../src/deadlines

pub view Countdown(deadline: Moment) {
  var server_now: Moment? = none

  task tick {
    restart on deadline

    server_time = await Server.deadlines.server_time() catch _ { Clock.now() }
    lead = server_time - Clock.now()
    loop {
      @server_now = Clock.now() + lead
      await sleep(250ms)
    }
  }

  if @server_now is some(now) {
    seconds = max(0, (deadline - now).ms().ceil_div(1000))
    <p class="countdown" class.danger={seconds <= 10} role="timer">
      <Icon name={icons.timer}/>
      "{seconds / 60}:{(seconds % 60).zero_pad(2)}"
    </p>
  }
}
