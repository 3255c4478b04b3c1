"""Primes and residues by the plainest methods, with nothing of the program's."""
import math


def residue(prime):
    product, square = 1, prime * prime
    for first in range(1, prime, 16):
        product = product * math.prod(range(first, min(first + 16, prime))) % square
    return product


def primes_up_to(limit):
    is_prime = bytearray([0, 0]) + bytearray([1]) * (limit - 1)
    for number in range(2, math.isqrt(limit) + 1):
        if is_prime[number]:
            is_prime[2 * number :: number] = bytes(limit // number - 1)
    return [number for number, flag in enumerate(is_prime) if flag]
