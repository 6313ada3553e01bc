import ../../share/comparison { least_interviews }
import ../../share/survey { Asker }
import ./badges { AskerMark }

// A mark for each of the interviews that a comparison takes, filled in for those that it has.
pub view Progress(asker: Asker, count: Int) {
  <span class="progress" aria-hidden="true">
    for number in 1..=least_interviews {
      <AskerMark asker={asker} class.missing={number > count}/>
    }
  </span>
}
