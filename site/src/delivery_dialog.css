.destinations { max-height: 8rem; overflow-y: auto }
