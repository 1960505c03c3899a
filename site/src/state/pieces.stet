// The things on the map that can be moved.
import ../rules/zone { CurveId }

pub data Handle { curve_id: CurveId, index: Size }
pub type Piece = handle(Handle) | kitchen(Size)

pub fn Handle.element_id(self) -> HtmlName {
  if @curve_id is :cut_out(number) { "cut-out-{number}-handle-{@index}" } else { "handle-{@index}" }
}
