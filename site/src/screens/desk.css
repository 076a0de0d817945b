.stats small { display: inline; }
.key { gap: 0.5rem 1.4rem; max-width: none; }
.standing-chart :global(th), .standing-chart :global(th *) { white-space: normal; }
