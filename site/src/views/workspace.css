@media screen {
  .paper:not(.chosen) { display: none }
}
