// A morning at a paint mixer. Black can't be followed by another color until the mixer is rinsed.
import changeovers { Queue, Switch }

type Color = white | red | black | rinse

data Order { name: Text, color: Color, arrives: Duration, work: Duration, start_by: Duration }

const switches: List<Switch<Color>> = [
  Switch { from: :white, to: :red, time: 5m },
  Switch { from: :white, to: :black, time: 5m },
  Switch { from: :red, to: :white, time: 15m },
  Switch { from: :red, to: :black, time: 5m },
  Switch { from: :black, to: :rinse, time: 20m },
  Switch { from: :rinse, to: :white, time: 2m },
  Switch { from: :rinse, to: :red, time: 2m },
]

// The times count from when the shop opens.
const orders: List<Order> = [
  Order { name: "gate", color: :black, arrives: 0m, work: 10m, start_by: 90m },
  Order { name: "ceiling", color: :white, arrives: 0m, work: 10m, start_by: 60m },
  Order { name: "door", color: :red, arrives: 0m, work: 10m, start_by: 40m },
  Order { name: "fence", color: :white, arrives: 12m, work: 15m, start_by: 120m },
  Order { name: "barn", color: :white, arrives: 20m, work: 30m, start_by: 180m },
  Order { name: "postbox", color: :red, arrives: 30m, work: 5m, start_by: 35m },
]

const opening = Moment.epoch() + 8h

fn clock(moment: Moment) -> Text {
  minutes = (moment - Moment.epoch()) / 1m
  "{(minutes / 60).zero_pad(2)}:{(minutes % 60).zero_pad(2)}"
}

fn projection(queue: Queue<Color, Order>, now: Moment) -> Text {
  slots = queue.order(now).map(slot => {
    warning = if slot.lateness > 0s { " ({slot.lateness / 1m} min late)" } else { "" }
    "{slot.item.name} {clock(slot.start)}{warning}"
  })

  slots.join(", ")
}

fn main() {
  var queue = Queue<Color, Order>.new(switches, :white, max_idle: 3m)
  var coming = Deque.of(orders), now = opening
  loop {
    while coming.first() is some(first) and opening + first.arrives <= now {
      order = coming.pop_front() else break
      arrival = opening + order.arrives
      queue.add(order, order.color, order.work, opening + order.start_by, arrival)
      Console.print("{clock(arrival)}    + {order.name}, so: {projection(queue, arrival)}")
    }

    next_arrival = coming.first().map(order => opening + order.arrives)
    match queue.next(now) {
      :start(order) => {
        Console.print("{clock(now)}  mix {order.color} for the {order.name}")
        now += order.work
      }
      :switch(color, until) => {
        Console.print("{clock(now)}  switch to {color}")
        now = until
      }
      :idle(until) => {
        Console.print("{clock(now)}  idle until {clock(until)}, in case more of the same comes")
        now = min(until, next_arrival else until)
      }
      :wait(until) => now = min(until, next_arrival else until)
      :busy(until) => now = until
      :empty => now = next_arrival else return
    }
  }
}
