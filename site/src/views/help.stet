// How to play.
import widgets/dialog
import widgets/shortcuts
import ../commands
import ../rules/grid { Cell, Spot }
import ../rules/moves { Move }
import ../rules/pieces { Kind }
import ../waiting
import ./glass { PieceIcon }
import ./guides { MoveIcon }

pub view Help() {
  <dialog.Dialog class="help" aria-label="How to play" on.close={waiting.show_help(false)}>
    <h2 tabindex="-1" autofocus>"How to play"</h2>
    <p>
      "Mosaic makers glue their tiles to paper, and turn the whole sheet over into place. "
      "Study the glass pieces, watch the paper move, and mark where each one landed and which way "
      "it points. The glass is colored right through, so it looks the same from either side."
    </p>
    <ul class="rows">
      <Example move={:flip(:whole, :left_right)} kind={:fish}>
        "A " <b>"flip"</b> " is a mirror. It reverses whatever points across its hinge."
      </Example>
      <Example move={:turn(:whole, :clockwise)} kind={:bird}>
        "A " <b>"turn"</b> " is always a quarter turn, and the pieces turn with it."
      </Example>
      <Example move={:swap(:left_right)} kind={:leaf}>
        "A " <b>"swap"</b> " slides two halves past each other, and reverses nothing."
      </Example>
    </ul>
    <p>
      "Tap or drag to place a marker. On the board, the arrow keys choose a cell, Enter places or "
      "turns a marker, and Delete takes it off."
    </p>
    <shortcuts.Sheet commands={commands.all}/>
    <button class="primary" on.click={waiting.show_help(false)}>"Got it"</button>
  </dialog.Dialog>
}

// What a move does to a piece that points right.
view Example(move: Move, kind: Kind, children: view()) {
  before = Spot { cell: Cell { column: 0, row: 0 }, facing: :right }

  <li>
    <div class="example">
      <PieceIcon kind={kind} facing={before.facing}/>
      <MoveIcon move={move} side={4}/>
      <PieceIcon kind={kind} facing={move.carry(before, 4).facing}/>
    </div>
    <span>children()</span>
  </li>
}
