<svg xmlns="http://www.w3.org/2000/svg" viewBox="0 0 32 32"><rect width="32" height="32" rx="7" fill="#ffd84d"/><path d="M9 13h14M16 6v14M9 25h14" stroke="#221c08" stroke-width="3" stroke-linecap="round"/></svg>
