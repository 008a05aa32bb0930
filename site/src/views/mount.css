.fault rect { fill: var(--bad); stroke: #fff; stroke-width: 1.5 }
