<svg xmlns="http://www.w3.org/2000/svg" viewBox="0 0 32 32"><path d="M16 1 32 31H0z" fill="#3c7a4c"/><path d="m7 28 16-4-11-5 7-4-4-5" fill="none" stroke="#fff0c8" stroke-width="2.4" stroke-linecap="round" stroke-linejoin="round"/></svg>
