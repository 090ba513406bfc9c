// What the collector does with --lost-after, besides recording results: it gives up on the runners
// that fall silent, and has the others rescue their jobs.
import ./ledger { is_lost }
import ./protocol { Event, Message, Turn }
import ./report { Record }
import ./rescue { Rescues }
import ./suite { Job, Suite }

pub type Watch {
  lost_after: Int,
  last_heard: List<Int>,
  pub readonly is_given_up: List<Bool>,
  rescues: Rescues,
}
  claim @is_given_up.size == @last_heard.size

pub spec fn Watch.is_true_to(self, suite: Suite, record: Record) -> Bool {
  @rescues.ledger.is_true_to(suite, record)
}

pub fn Watch.new(suite: Suite, dealt: [List<Job>], lost_after: Int) -> Watch {
  claim every record: Record { result.is_true_to(suite, record) }

  Watch {
    lost_after,
    last_heard: List.filled(dealt.size, 0),
    is_given_up: List.filled(dealt.size, false),
    rescues: Rescues(suite, dealt),
  }
}

// `record` already has any results that the event brings.
pub fn Watch.handle(edit self, edit turn: Turn, suite: Suite, record: Record, event: Event) {
  proved require @is_true_to(suite, record)
  claim @is_true_to(suite, record)
  claim turn.only_talks(old turn) and @last_heard.size == old @last_heard.size

  // Any message puts its sender in touch, and only a long enough silence gets a runner given up.
  claim every id, was_heard in old @last_heard {
    if event is :received(:runner(from), _) and from == id {
      @last_heard[id] == turn.now and not @is_given_up[id]
    } else {
      is_overdue =
        event is :timer(:silence(own)) and own == id and turn.now >= was_heard + @lost_after
      @last_heard[id] == was_heard and @is_given_up[id] == ((old @is_given_up)[id] or is_overdue)
    }
  }

  match event {
    :boot => for id in 0..@last_heard.size { @set_deadline(edit turn, id) }
    :received(:runner(id), message) => {
      @hear_from(edit turn, suite, record, id)
      @answer(edit turn, suite, record, id, message)
    }
    :timer(:silence(id)) => @check_silence(edit turn, suite, record, id)
    :timer(:roll_call) => @rescues.deal(edit turn, suite, record, @is_given_up)
    :timer(:resend_rescue(serial)) => @rescues.send(edit turn, serial)
    else => panic("the collector gets only runners' messages and its own timers")
  }
}

fn Watch.answer(
  edit self,
  edit turn: Turn,
  suite: Suite,
  record: Record,
  id: Size,
  message: Message,
) {
  proved require @is_true_to(suite, record)
  claim @is_true_to(suite, record)

  match message {
    :results(_, _) => {}
    :heartbeat(serial, news) => {
      for item in news { @rescues.hear_news(item.value) }
      if news.any(item => is_lost(item.holder, @is_given_up)) {
        @rescues.start(edit turn, suite, record, @is_given_up)
      }

      turn.send(:runner(id), :heard(serial))
    }
    :unanswered(taker, serial) => if @is_given_up[taker] {
      turn.send(:runner(id), :given_up(taker, serial))
    }
    :present(load) => @rescues.hear_present(id, load.value)
    :rescuing(serial) => @rescues.confirm(serial)
    else => panic("that message isn't for the collector")
  }
}

fn Watch.hear_from(edit self, edit turn: Turn, suite: Suite, record: Record, id: Size) {
  proved require @is_true_to(suite, record)
  claim @is_true_to(suite, record)

  @last_heard[id] = turn.now
  if not @is_given_up[id] { return }
  @is_given_up[id] = false
  turn.note(:heard_again(id))
  @set_deadline(edit turn, id)

  // Work may have been waiting for anyone to be in touch.
  @rescues.start(edit turn, suite, record, @is_given_up)
}

// A runner that's in touch has one timer, which is put off for as long as it keeps being heard.
fn Watch.set_deadline(self, edit turn: Turn, id: Size) {
  turn.actions.push(:set_timer(@last_heard[id] + @lost_after, :silence(id)))
}

fn Watch.check_silence(edit self, edit turn: Turn, suite: Suite, record: Record, id: Size) {
  proved require @is_true_to(suite, record)
  claim @is_true_to(suite, record)

  if turn.now - @last_heard[id] < @lost_after {
    @set_deadline(edit turn, id)
    return
  }

  @is_given_up[id] = true
  turn.note(:gave_up(id))
  @rescues.cancel_orders(id)
  @rescues.start(edit turn, suite, record, @is_given_up)
}
