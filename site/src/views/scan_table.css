.scan-table { display: grid; grid-template: auto minmax(0, 1fr) / minmax(0, 1fr); gap: 8px; height: 100% }
.rows { max-height: 100%; font-size: 0.9rem }
.rows :global(td) { white-space: normal }
