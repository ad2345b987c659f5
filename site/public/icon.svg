<svg xmlns="http://www.w3.org/2000/svg" viewBox="0 0 32 32"><path d="M5 11h22l-2 15a3 3 0 0 1-3 3H10a3 3 0 0 1-3-3z" fill="#cfe8ee"/><rect x="3" y="5" width="26" height="7" rx="3" fill="#d9533c"/><rect x="10" y="17" width="12" height="6" rx="1" fill="#0f6a7a"/></svg>
