// The things on the map that can be moved.
import ../rules/zone { Border }

pub data Handle { border: Border, index: Size }
pub type Piece = handle(Handle) | kitchen(Size)

pub fn Handle.element_id(self) -> HtmlName {
  if @border is :cut_out(number) { "cut-out-{number}-handle-{@index}" } else { "handle-{@index}" }
}
