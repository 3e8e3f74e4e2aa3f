// Serves a few requests on two workers, by the real clock, and prints what happens to each.
import batcher { Batcher, Decision, Item, Row, Settings, TimeTable }

// Times are counted from the start of the demo.
data Request { name: Text, length: Size, arrives: Duration, due: Duration }

const requests: List<Request> = [
  Request { name: "greeting", length: 12, arrives: 0ms, due: 600ms },
  Request { name: "essay", length: 480, arrives: 50ms, due: 900ms },
  Request { name: "question", length: 15, arrives: 100ms, due: 800ms },
  Request { name: "rushed report", length: 400, arrives: 150ms, due: 250ms },
  Request { name: "letter", length: 410, arrives: 200ms, due: 1s },
  Request { name: "novel", length: 90_000, arrives: 250ms, due: 1h },
  Request { name: "reply", length: 14, arrives: 300ms, due: 500ms },
]

fn report(decision: Decision<Text>, elapsed: Duration) {
  time = "{elapsed.ms()} ms".pad_start(6)
  for rejection in decision.rejections {
    Console.print("{time}  rejected {rejection.item.value}: {rejection.reason}")
  }

  for dispatch in decision.dispatches {
    names = dispatch.items.map(item => item.value).join(", ")
    Console.print(
      "{time}  worker {dispatch.worker} runs {names}, padded to {dispatch.padded_length}"
    )
  }
}

fn main() {
  times = TimeTable.new(
    [32, 512],
    [
      Row { size: 1, times: [40ms, 200ms] },
      Row { size: 4, times: [60ms, 320ms] },
      Row { size: 16, times: [120ms] },
    ],
  )

  var batches =
    Batcher<Text>.new(Settings { times, workers: 2, max_padding_percent: 20, margin: 20ms })
  start = Clock.monotonic()
  var sent = 0
  loop {
    now = Clock.monotonic()
    var arrivals = List<Item<Text>>()
    while requests.get(sent) is some(request) and start + request.arrives <= now {
      arrivals.push(Item {
        value: request.name,
        length: request.length,
        deadline: start + request.due,
      })

      sent += 1
    }

    decision = batches.decide(now, arrivals)
    report(decision, now - start)

    // Sleep until the next request or the next decision, whichever comes first.
    next_arrival = requests.get(sent).map(request => start + request.arrives)
    wake_at = [next_arrival, decision.next_decision].filter_map(time => time).min() else break
    _ = Timer.sleep(wake_at - Clock.monotonic())
  }
}
