.own-name { max-width: 10rem; overflow: hidden; text-overflow: ellipsis; white-space: nowrap }

/* On a tablet the links are still in the bar, so the names and icons make room for them. */
@media (max-width: 76rem) {
  .own-name { display: none }
}
@media (min-width: 36rem) and (max-width: 66rem) {
  .shell > header:has(nav) .brand span { display: none }
}
@media (min-width: 36rem) and (max-width: 54rem) {
  nav :global(svg) { display: none }
}
