// Sheep on the Gables: a ewe grazes her own ski run, live on television.
import ./screen { Screen }

view Page() {
  <main><Screen round={:brook}/></main>
}
