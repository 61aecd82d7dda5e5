// What the reader has chosen so far, and the schedules that follow from it.
import ./rules/order { Order }
import ./rules/scenario
import ./rules/schedule { Schedule }

pub var order = Order.first_come()

pub live traffic = scenario.morning_rush
pub live first_come = Schedule(@traffic, Order.first_come())
pub live yours = Schedule(@traffic, @order)
