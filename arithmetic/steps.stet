// What a single step does to an outcome.
part of level

fn Outcome.advance(edit self, step: Step) {
  proved require @level <= @capacity
  proved require @ledger().largest_total() <= i128.max_value() - Int.max_value()

  claim @ledger() == (old self).ledger().after(step)

  match step {
    :add(amount) => @offer(amount)
    :withdraw(amount) => @request(amount)
    :top_up => @offer(@capacity - @level)
    :reset(target) => if target >= @level {
      @offer(target - @level)
    } else {
      @request(@level - target)
    }
    :set_capacity(capacity) => {
      kept = min(@level, capacity)
      @spilled += @level - kept
      @level = kept
      @capacity = capacity
    }
  }
}

inline fn Outcome.offer(edit self, amount: Amount) {
  accepted = min(amount, @capacity - @level)
  @level += accepted
  @offered += amount
  @spilled += amount - accepted
}

inline fn Outcome.request(edit self, amount: Amount) {
  delivered = min(amount, @level)
  @level -= delivered
  @removed += delivered
  @shortfall += amount - delivered
}

fn Outcome.room(self) -> Int { @capacity - @level }
