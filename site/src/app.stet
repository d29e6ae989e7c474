// A page that matches two drawings of dye molecules atom by atom.
import ./bench { Side }
import ./drawing/camera
import ./drawing/figure { Figure }
import ./ui/entry { EntryCard }
import ./ui/report { Report }
import ./ui/masthead { Masthead }
import ./ui/picture { Structure }
import ./ui/sheet { Sheet }
import ./ui/workbench

view Page() {
  <main>
    <Masthead/>
    <div class="sheets" key={workbench.openings}>
      for side in Side.all {
        drawing = workbench.bench.entry(side).drawing
        fitted = camera.for_sketching(drawing)
        <EntryCard side={side}>
          <Sheet camera={fitted} start={fitted} id={side.name}>
            view content(_) {
              <Structure figure={Figure(drawing.molecule)} points={drawing.points}/>
            }
          </Sheet>
        </EntryCard>
      }
    </div>
    <Report/>
  </main>
}
