/* The rounded side borders are the brackets. */
.matrix {
  display: inline-grid;
  grid-template-columns: auto auto;
  gap: 0 0.7em;
  padding: 0.1em 0.5em;
  border-inline: 1.5px solid;
  border-radius: 0.5em / 50%;
  line-height: 1.25;
  text-align: end;
  vertical-align: middle;
  white-space: nowrap;
}
