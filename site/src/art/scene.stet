// What there is to see at one moment.
import shading { Quad, Rgba, Vec2 }
import ./camera { Camera }
import ./chick { Chick }
import ./egg { Egg }
import ./heat { Puff }
import ./ice { Block }
import ./light { Light }
import ./penguin { Penguin }
import ./shadows { Caster }
import ./squall { Bank }

// Anything that stands on the floe. These are drawn together, so that each can hide the others.
pub type Thing = father(Penguin) | egg(Egg) | chick(Chick) | block(Block)

// `things` are in order from north to south, and `pinned` is where the followed bird stands.
pub data Scene {
  camera: Camera,
  light: Light,
  things: List<Thing>,
  steam: List<Puff>,
  bank: Bank?,
  pinned: Vec2?,
}

// Leaves out what the camera can't see, and puts the rest in order.
pub fn arrange(take things: List<Thing>, lens: Camera) -> List<Thing> {
  things.retain(thing => lens.can_see(thing.foot()))
  things.sort_with((a, b) => a.foot().y < b.foot().y)
  things
}

pub fn Thing.foot(self) -> Vec2 {
  match self {
    :father(father) => father.at
    :egg(laid) => laid.at
    :chick(young) => young.at
    :block(block) => block.at
  }
}

pub fn Thing.caster(self) -> Caster {
  match self {
    :father(father) => Caster { at: father.at, height: father.height }
    :egg(laid) => Caster { at: laid.at, height: 0.1 }
    :chick(young) => Caster { at: young.at, height: 0.3 }
    :block(block) => Caster { at: block.at, height: block.showing() }
  }
}

pub fn Thing.quad(self, lens: Camera) -> Quad {
  match self {
    :father(father) => penguin.card.quad(father.at, lens)
    :egg(laid) => egg.card.quad(laid.at, lens)
    :chick(young) => chick.card.quad(young.at, lens)
    :block(block) => ice.card.quad(block.at, lens)
  }
}

// `blur` is the size of a pixel, in meters.
pub fn Thing.color_at(self, uv: Vec2, blur: F32, light: Light) -> Rgba? {
  match self {
    :father(father) => father.color_at(uv, blur, light)
    :egg(laid) => laid.color_at(uv, blur, light)
    :chick(young) => young.color_at(uv, blur, light)
    :block(block) => block.color_at(uv, blur, light)
  }
}
