// Finds out which of the ordering's drafts can be finished at all. That doesn't depend on their
// costs or their last hose, so it's far quicker than trying to finish each.

import ./gear { Gear }
import ./laying { Pick, Tip, all_picks }
import ./outlook { Outlook }
import ./patience { Patience }
import ./plan { Plan }
import ./stock { KeySet, Stock }
import ./trade { Trade, is_outdone, trades, uses_as_short }

// A draft takes about as long as this many of the scout's stocks.
const stocks_per_draft = 10

pub type Scout {
  plan: read Plan,
  gear: read Gear,  // with counts of just what the plan uses
  trades: List<Trade>,
  picks: List<Pick>,
  open: KeySet = KeySet(),  // the stocks that are known to have a way to finish
  dead: KeySet = KeySet(),  // and those that are known to have none
  allowance: Int = 0,       // how many more stocks it may go on from
  next_grant: Int,          // it's allowed more once there are over this many drafts
}

pub fn Scout.new(plan: Plan, gear: Gear, patience: Patience) -> Scout {
  found = trades(gear)
  picks = all_picks(gear).sorted_by(pick => uses_as_short(found, pick.hose))
  Scout { plan, gear, trades: found, picks, next_grant: patience }
}

// The scout is only worth its time once the drafts have outlasted their patience. Then, and each
// time that they double, it gets about as long as they have taken.
pub fn Scout.keep_pace_with(edit self, drafts: Size) {
  if drafts <= @next_grant { return }
  @allowance += drafts * stocks_per_draft
  @next_grant = 2 * drafts
}

// Returns true only if there's no safe way to lay the rest of the stock from this tip. It leaves
// the stock as it was.
pub fn Scout.rules_out(edit self, outlook: Outlook, tip: Tip, edit stock: Stock) -> Bool {
  @allowance > 0 and not @may_finish(outlook, tip, edit stock)
}

// This is true too if the allowance runs out before it can tell.
fn Scout.may_finish(edit self, outlook: Outlook, tip: Tip, edit stock: Stock) -> Bool {
  if tip.at_m >= @plan.route.length() { return stock.is_empty() }
  if @open.has(stock.key) { return true }
  if @dead.has(stock.key) { return false }
  if is_outdone(@trades, @gear, stock, @dead) {
    @dead.add(stock.key)
    return false
  }

  coupling = outlook.coupling(tip.at_m, tip.intake, tip.intake, stock) else return false
  if @allowance == 0 { return true }
  @allowance -= 1

  for i in 0..@picks.size {
    pick = @picks[i]
    if not pick.is_available(stock, coupling.is_spot) { continue }
    next = tip.after(@plan, pick, coupling.crossings[pick.hose]) else continue
    pick.lay(edit stock)
    has_hope = @may_finish(outlook, next, edit stock)
    pick.lay(edit stock, -1)
    if has_hope {
      // With no allowance left, that may only be a guess, and a later grant should look again.
      if @allowance > 0 { @open.add(stock.key) }
      return true
    }
  }

  @dead.add(stock.key)
  false
}
