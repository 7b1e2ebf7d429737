<svg xmlns="http://www.w3.org/2000/svg" viewBox="0 0 24 24"><path fill="#4f8a35" d="M12 1C18 6 19.5 14 12 20C4.5 14 6 6 12 1Z"/><path fill="none" stroke="#24451a" stroke-linecap="round" d="M12 23V6M9 12.5l3 3.5 3-3.5M9.7 8.5l2.3 3 2.3-3"/></svg>
