.stage { display: grid; grid-template: auto minmax(0, 1fr) / minmax(0, 1fr); height: 100% }

.stage > :global([role="tablist"]) { margin: 0; padding-inline: 12px; background: var(--background) }
.stage > :global([role="tabpanel"]) { display: flex; flex-direction: column; gap: 0; margin: 0; padding: 0 }

.count { padding: 0 5px; border-radius: 9px; background: var(--red-pencil); color: var(--background); font-size: 11px }
