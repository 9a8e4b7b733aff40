.slider { display: flex; flex: 1; align-items: center; gap: .2rem; min-width: 0 }

/* From the left, the track shows what's spent, what's left over, what's in reach, and the rest. It's
   as long as the path of the thumb's center. */
input {
  --track: calc(100% - var(--thumb));
  --marks: none;
  flex: 1;
  width: 0;
  height: 1.9rem;
  padding: 0;
  border: 0;
  appearance: none;
  cursor: pointer;
  background: center no-repeat;
  background-size: var(--track) 10px, var(--track) 10px, var(--track) 8px;
  background-image:
    var(--marks),
    linear-gradient(
      to right,
      var(--stage) var(--spent),
      transparent 0 var(--money),
      color-mix(in srgb, var(--stage) 30%, var(--card)) 0 var(--reach),
      var(--accent) 0
    ),
    var(--leftover);
}
.marked { --marks: repeating-linear-gradient(to right, transparent 0 calc(var(--unit) - 2px), var(--card) 0 var(--unit)) }

input::-webkit-slider-thumb { appearance: none; width: var(--thumb); height: var(--thumb); border: 3px solid var(--stage); border-radius: 50%; background: var(--card); box-shadow: 0 1px 3px #0004 }
input::-moz-range-thumb { box-sizing: border-box; width: var(--thumb); height: var(--thumb); border: 3px solid var(--stage); border-radius: 50%; background: var(--card) }
