// Everything that buttons can buy.
import ../picture/toys { Part }
import ../rules/bench { Bench }
import ../rules/kit { Fiber, Helper, Hook, Item, Kit }
import ../rules/quote { rounds_ahead }
import ../rules/reef { Visitor }
import ../session
import ../words
import ./purse { ButtonIcon }
import ./toy { Toy }

const rounds_in_a_ball = 3

pub view Shop(bench: Bench) {
  kit = bench.kit

  <div class="shop">
    <h2>"Yarn and tools"</h2>
    <BallOfYarn bench={bench}/>
    <ItemRow
      bench={bench}
      item={:next_hook}
      parts={toys.hook}
      title={(kit.hook.next() else kit.hook).title}
    >
      {hook_benefit(kit.hook)}
    </ItemRow>
    <ItemRow
      bench={bench}
      item={:next_fiber}
      parts={toys.skein}
      title={(kit.fiber.next() else kit.fiber).title}
    >
      {fiber_benefit(kit.fiber)}
    </ItemRow>
    <h2>"Helpers"</h2>
    <ItemRow bench={bench} item={:otter} parts={toys.otter} title="Otter">
      "Buys each round's yarn for you."
    </ItemRow>
    for helper in Helper.all {
      <ItemRow
        bench={bench}
        item={:helper(helper)}
        parts={toys.of_helper(helper)}
        title={helper.title}
      >
        {helper_benefit(kit, helper)}
      </ItemRow>
    }
  </div>
}

fn gain(from: Int, to: Int) -> Text { "{(to - from) * 100 / from}%" }

fn hook_benefit(hook: Hook) -> Text {
  next = hook.next() else return "There's no faster hook."
  "Everyone works {gain(hook.percent, next.percent)} faster."
}

fn fiber_benefit(fiber: Fiber) -> Text {
  next = fiber.next() else return "There's no finer fiber."
  "Rounds pay {gain(fiber.percent, next.percent)} more. Yarn goes from {fiber.meter_price} to {next.meter_price} a meter."
}

fn helper_benefit(kit: Kit, helper: Helper) -> Text {
  speed = kit.speed_of(helper)
  stitches = if speed == 10 { "1 stitch" } else { "{words.tenths(speed)} stitches" }
  if kit.has_helpers() { "{stitches} a second." } else { "{stitches} a second, and begins rounds." }
}

view BallOfYarn(bench: Bench) {
  quotes = if bench.is_finishing {
    List.filled(1, bench.edging_quote())
  } else {
    rounds_ahead(bench.piece_ahead(), bench.kit, rounds_in_a_ball)
  }

  purpose = if bench.is_finishing {
    "the edging"
  } else {
    "the next {words.counted(quotes.size, "round")}"
  }

  meters = quotes.sum(quote => quote.yarn()).ceil_div(100)
  price = bench.yarn_price(meters)

  <button
    class="ware plain patch"
    disabled={price > bench.buttons or bench.stage.is_working_on(:edging)}
    on.click={session.play(:buy_yarn(meters))}
  >
    <Toy parts={toys.ball}/>
    <span>
      <strong>"{words.length(100 * meters)} of {bench.kit.fiber.title.lower_ascii()}"</strong> " "
      <small>"Enough for {purpose}."</small>
    </span>
    <Price price={price}/>
  </button>
}

view ItemRow(bench: Bench, item: Item, parts: [Part], title: Str, children: view()) {
  price = bench.kit.price(item)
  shelf = bench.kit.shelf(item) else 0
  is_locked = shelf > bench.kit.bonuses.top_shelf
  owned = if item is :helper(helper) { bench.kit.count(helper) } else { 0 }

  <button
    class="ware plain patch"
    class.locked={is_locked}
    disabled={not (price is some(asked) and asked <= bench.buttons)}
    on.click={session.play(:buy(item))}
  >
    <Toy parts={parts}/>
    <span>
      <strong>
        {title} if owned > 0 { " " <b class="owned">"×{owned}"</b> }
      </strong>
      " "
      <small>
        if is_locked {
          "Comes with the reef's {Visitor.all[shelf - 1].title.lower_ascii()}."
        } else {
          children()
        }
      </small>
    </span>
    if price is some(asked) {
      <Price price={asked}/>
    } else if not is_locked {
      <span class="price">"Yours"</span>
    }
  </button>
}

view Price(price: Int) {
  <span class="price">
    <ButtonIcon/>{words.price(price)}<span class="sr-only">" buttons"</span>
  </span>
}
