/* names.css clips whatever holds a name, which only works on a block. */
.row-link { display: block; width: fit-content; max-width: 100% }

/* That clips a name to its line. A heading's usual 1.25 is so tight that a tall letter, such as Ẫ, would lose its accent. */
h2 { margin: 0; line-height: 1.5 }

/* A long address wraps in a table too, but stops at three lines, or one row could fill the window. */
.address { display: block; font-weight: 400; white-space: normal; overflow-wrap: anywhere }
:global(table) .address { display: -webkit-box; -webkit-box-orient: vertical; -webkit-line-clamp: 3; overflow: hidden }
