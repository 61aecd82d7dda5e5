/* This is for put_back.stet, which has no view, and so can't have a sheet of its own. Whatever
   reaches past every edge of the window counts as in view, so nothing scrolls to it. */
:global(.sortable.still :is(.sortable-row, .sortable-handle)) { scroll-margin: 1000000px }
