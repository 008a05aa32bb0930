.scene { stroke-linecap: round; stroke-linejoin: round }
