// What errors call a design's pieces, edges and features.
part of design

pub fn Piece.title(self) -> Text { "{@kind.name} '{@name}'" }

// Returns the notes that point to the piece.
pub fn Piece.declaration(self) -> List<Remark> { @origin.notes("{@title()} is declared here") }

pub fn Feature.noun(self) -> Str {
  if @form is :slit(_, _) { "slit" } else { "cutout" }
}

pub fn Design.edge_name(self, edge: Edge) -> Text { "{@pieces[edge.piece].name}.{edge.side.name}" }
