/* On a phone the buttons go underneath, or they'd leave too little room for an ordinary address. */
@media (width < 44rem) { li > div { flex-basis: 100% } }
