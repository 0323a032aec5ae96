.weeks :global(td:nth-child(2)) { font-weight: 600 }
