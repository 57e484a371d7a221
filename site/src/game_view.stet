// A table whose game has begun.
import ../../share/sight { Sight }
import ./rope_in_play { RopeInPlay }
import ./seats { Seats }

pub view GameView(code: Text, sight: Sight) {
  <Seats sight={sight}/>
  if sight.phase is :tying(_) | :betting(_) {
    <RopeInPlay key={sight.progress.deal} code={code} sight={sight}/>
  }
}
