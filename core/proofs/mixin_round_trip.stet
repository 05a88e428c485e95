// What putting a mixin on and then taking it off comes to. Nothing calls this. It's only proved.

import ../definitions { Definitions, same_mixins_same_calls }
import ../layers { ActiveLayers }
import ../mixins { Proposal, Put }
import ../refusals

// A mixin that has just been put on can always be taken off, and every request then has the orders
// and the chains that it had.
pub fn put_on_and_take_off(edit product: Definitions<Text>, put: Put) {
  spec before = old product
  claim succeeds == before.may_change(:put_on, put)
  claim every active: ActiveLayers { product.agrees_with(before, active) } by {
    same_mixins_same_calls(before, product, active)
  }

  product.change_mixins(:put_on, put)

  spec others = before.mixins.on(put.class, put.layer)
  spec undo = Proposal { class: put.class, layer: put.layer, mixins: others }
  proof refusals.going_back_leaves_orders(before.classes, before.mixins, product.mixins, undo)
  prove product.mixins.on(put.class, put.layer).filter(mixin => mixin != put.mixin) == others
  product.change_mixins(:take_off, put)
}
